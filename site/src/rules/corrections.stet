// What the traveler says that a sentence means, which overrules the reader.
import json { Json }
import ./stances { Stance }
import ./topics { Topic }

// A sentence is known by its text and not its position, so that a saved correction can't slip onto
// a different sentence if the reviews are ever edited.
pub data Spot { review_id: Int, sentence: Text, topic: Topic }
pub Spot is Json

pub data Corrections { stances: Map<Spot, Stance> = Map() }
pub Corrections is Json

// With none, the sentence goes back to the reader.
pub fn Corrections.set(edit self, spot: Spot, stance: Stance?) {
  claim @stances.get(spot) == stance
  claim every other: Spot {
    other == spot or @stances.get(other) == (old @stances).get(other)
  }

  if stance is some(chosen) {
    @stances[spot] = chosen
  } else {
    @stances.retain((other, _) => other != spot)
  }
}

pub data Correction { spot: Spot, stance: Stance? }

pub fn Corrections.apply(edit self, changes: [Correction]) {
  claim is_applied(old self, self, changes)

  for change in changes { @set(change.spot, change.stance) }
}

// The last change to a spot decides it, and a spot that none names stays as it was.
pub spec fn is_applied(before: Corrections, after: Corrections, changes: [Correction]) -> Bool {
  every spot: Spot {
    if changes.last_where(change => change.spot == spot) is some(change) {
      after.stances.get(spot) == change.stance
    } else {
      after.stances.get(spot) == before.stances.get(spot)
    }
  }
}

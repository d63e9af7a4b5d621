// The traveler's corrections. The town's are saved in the notebook, and the rest with their hotels.
import ./collection
import ./notebook
import ./rules/corrections { Correction, Corrections, Spot }
import ./rules/stances { Stance }
import ./trip

// Those of the traveler's own hotels come first, and each set's go from the latest.
pub live all = (entries(notebook.corrected) + entries(collection.corrected)).reversed()

fn entries(made: Corrections) -> List<(Spot, Stance)> {
  made.stances.map((spot, stance) => (spot, stance))
}

// The changes are all to one review.
pub fn correct(changes: List<Correction>) {
  what = if changes.all(it => it.stance is none) { "Correction removed." } else { "Corrected." }
  if changes.first() is some(first) and trip.set_of_review(first.spot.review_id) == :mine {
    collection.correct(first.spot.review_id, changes, what)
  } else {
    notebook.correct(changes, what)
  }
}

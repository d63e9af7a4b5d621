// Moves the corrections that were saved when reviews were cut as old_cutting/ cuts them. This runs
// as such hotels are loaded, and nothing else knows of the old cutting. It's a part of guestbooks,
// since it changes a Guestbook's fields.
part of guestbooks

import unicode
import old_cutting/old_sentences
import ./characters
import ./stances { Stance }
import ./words

// Moves each correction to the sentences that now hold its words.
pub fn Guestbook.recut(edit self) {
  claim identical(@reviews, old @reviews) and @last_id == old @last_id and not @needs_recut
  claim if not old @needs_recut { identical(self, old self) }

  // None is lost, and each still counts.
  claim if old @needs_recut {
    every spot, stance in old @corrections.stances {
      every sentence in destinations(@reviews, spot) {
        @corrections.stances.get(Spot { ..spot, sentence }) is some(now)
          and (if stance.praises() { now.praises() })
          and (if stance.complains() { now.complains() })
      }
    }
  }

  // Each that there is now comes from those, and takes no side that they didn't.
  claim if old @needs_recut {
    every spot, now in @corrections.stances {
      (any earlier, _ in old @corrections.stances { lands_on(spot, earlier, @reviews) })
        and (if now.praises() {
          any earlier, stance in old @corrections.stances {
            stance.praises() and lands_on(spot, earlier, @reviews)
          }
        })
        and (if now.complains() {
          any earlier, stance in old @corrections.stances {
            stance.complains() and lands_on(spot, earlier, @reviews)
          }
        })
    }
  }

  if not @needs_recut { return }

  var moved = Corrections {}
  for spot, stance in @corrections.stances {
    for sentence in destinations(@reviews, spot) {
      join(edit moved, Spot { ..spot, sentence }, stance)
    }
  }

  @corrections = moved
  @needs_recut = false
}

spec fn lands_on(spot: Spot, earlier: Spot, reviews: Map<Signature, Review>) -> Bool {
  spot.review_id == earlier.review_id
    and spot.topic == earlier.topic
    and destinations(reviews, earlier).has(spot.sentence)
}

// The sentences that a correction goes to.
fn destinations(reviews: Map<Signature, Review>, spot: Spot) -> List<Text> {
  claim not result.is_empty()

  for _, review in reviews {
    if review.id == spot.review_id { return holders(review.text, spot.sentence) }
  }

  panic("a correction doesn't outlive its review")
}

// With a correction there already, the sentence takes the vote that the two cast together.
fn join(edit moved: Corrections, spot: Spot, stance: Stance) {
  spec earlier = (old moved.stances).get(spot) else :neutral
  claim moved.stances.get(spot) is some(both)
    and both.praises() == (earlier.praises() or stance.praises())
    and both.complains() == (earlier.complains() or stance.complains())
  claim every other: Spot {
    other == spot or moved.stances.get(other) == (old moved.stances).get(other)
  }

  moved.set(spot, stances.combine([moved.stances.get(spot) else :neutral, stance]))
}

// The sentences of the review that now hold any of this one's words. One with no words, such as a
// row of emoji, is followed by its marks, and a blank one goes to the sentence before it. One that
// the review never had stays as it is.
fn holders(review: Str, old_sentence: Str) -> List<Text> {
  claim not result.is_empty()

  has_words = has_a_word(old_sentence)
  current = sentences.split(review)
  whole = without_spaces(current.join(""))
  places = spans(old_sentences.split(review)).filter(it => it.text == old_sentence)
  found = spans(current).filter(now => places.any(was => {
    if was.from == was.to { return now.from < max(was.from, 1) <= now.to }

    (from, to) = (max(was.from, now.from), min(was.to, now.to))
    from < to and (not has_words or has_a_word(whole[from..to]))
  }))

  if found.is_empty() { [old_sentence] } else { found.map(it => it.text) }
}

// The two cuttings differ only in which spaces they drop, so places are counted without any.
data Span { text: Text, from: Int, to: Int }

fn spans(cut: [Text]) -> List<Span> {
  var found = List<Span>()
  for text in cut {
    from = found.last()?.to else 0
    found.push(Span { text, from, to: from + without_spaces(text).size })
  }

  found
}

fn without_spaces(text: Str) -> Text { unicode.split_where(text, characters.is_space).join("") }

fn has_a_word(text: Str) -> Bool { words.split(text).any(word => word.key != words.pause) }

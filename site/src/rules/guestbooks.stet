// The reviews of all the traveler's own hotels. Their corrections are kept with them, so that one
// save changes both, and neither can be lost without the other.
import json { Json }
import time { Date }
import ./corrections { Correction, Corrections, Spot }
import ./hotels { Review }
import ./names
import ./pastes { Pasted }
import ./sentences

part recutting

pub const most_reviews = 1000

// What a review is known by. `hotel` is a number in the collection, and `guest` is a name's key.
pub data Signature { hotel: Int, date: Date, guest: Text }
pub Signature is Json

// The town's reviews have ids above 0, and these count down from -1.
pub fn is_pasted(review_id: Int) -> Bool { review_id < 0 }

pub type Guestbook {
  pub readonly reviews: Map<Signature, Review>,
  pub readonly corrections: Corrections,
  pub readonly last_id: Int,
  // What was saved without this field has corrections for recutting.stet to move.
  pub readonly needs_recut: Bool = true,
}
  claim @reviews.size <= 1000 and @last_id <= 0

  // So a hotel has at most one review by one guest on one date.
  claim every signature, review in @reviews {
    signature.date == review.date and signature.guest == names.key(review.guest)
  }

  claim every _, review in @reviews { @last_id <= review.id < 0 }

  // A correction names just one review, and doesn't outlive it.
  // allow(slow-guard): there are at most 1,000 reviews.
  claim every signature, review in @reviews {
    every other_signature, other in @reviews {
      review.id != other.id or signature == other_signature
    }
  }

  // allow(slow-guard): there are at most 1,000 reviews.
  claim every spot, _ in @corrections.stances {
    any _, review in @reviews { review.id == spot.review_id }
  }

pub Guestbook is Json

pub fn Guestbook.new() -> Guestbook {
  Guestbook { reviews: Map(), corrections: Corrections {}, last_id: 0, needs_recut: false }
}

// Those of one date stay in the order that they were first pasted, which their ids give.
pub fn Guestbook.newest_first(self, hotel: Int) -> List<Review> {
  claim every signature, review in @reviews {
    if signature.hotel == hotel { result.has(review) }
  }

  claim every review in result {
    @reviews.get(Signature { hotel, date: review.date, guest: names.key(review.guest) }) == review
  }

  claim result.all_distinct(review => review.id)
  claim every at, one in result {
    every other_at, other in result {
      at == other_at or one.date != other.date or names.key(one.guest) != names.key(other.guest)
    }
  }

  claim every at in 1..result.size {
    result[at - 1].date.day_number() >= result[at].date.day_number()
  }

  claim every at in 1..result.size {
    result[at - 1].date != result[at].date or result[at - 1].id > result[at].id
  }

  var found = List<Review>()
  for signature, review in @reviews {
    if signature.hotel == hotel { found.push(review) }
  }

  prove every review in found {
    @reviews.get(Signature { hotel, date: review.date, guest: names.key(review.guest) }) == review
  }

  found.sort_by(review => (-review.date.day_number(), -review.id))
  found
}

// Each review has the id that it had before, or else one that was never given out.
pub spec fn keeps_ids(before: Guestbook, after: Guestbook) -> Bool {
  after.last_id <= before.last_id and every signature, review in after.reviews {
    review.id < before.last_id or before.reviews.get(signature)?.id == review.id
  }
}

pub spec fn adds_no_correction(before: Guestbook, after: Guestbook) -> Bool {
  every spot, stance in after.corrections.stances { before.corrections.stances.get(spot) == stance }
}

pub fn Guestbook.signature_of(self, review_id: Int) -> Signature? {
  for signature, review in @reviews {
    if review.id == review_id { return signature }
  }

  none
}

pub type Outcome = added | replaced | skipped | no_room

pub fn Guestbook.put(edit self, hotel: Int, pasted: Pasted) -> Outcome {
  spec own = Signature { hotel, date: pasted.date, guest: names.key(pasted.guest) }
  spec earlier = (old @reviews).get(own)
  claim result == match earlier {
    some(it) => if it.text == pasted.text { :skipped } else { :replaced }
    none => if old @reviews.size < 1000 { :added } else { :no_room }
  }

  claim if result is :skipped | :no_room { identical(self, old self) }
  claim result == :no_room or @reviews.get(own)?.text == pasted.text
  claim every other: Signature {
    other == own or @reviews.get(other) == (old @reviews).get(other)
  }

  claim @reviews.size == old @reviews.size + (if result == :added { 1 } else { 0 })
  claim keeps_ids(old self, self) and adds_no_correction(old self, self)

  // A correction goes just when its review is replaced by a text without its sentence.
  claim every spot, _ in old @corrections.stances {
    @corrections.stances.has(spot)
      == (result != :replaced
        or earlier?.id != spot.review_id
        or sentences.split(pasted.text).has(spot.sentence))
  }

  signature = Signature { hotel, date: pasted.date, guest: names.key(pasted.guest) }
  if @reviews.get(signature) is some(known) {
    if known.text == pasted.text { return :skipped }

    (id, kept) = (known.id, sentences.split(pasted.text))
    @reviews[signature] = Review { ..known, text: pasted.text }
    @corrections.stances.retain((spot, _) => spot.review_id != id or kept.has(spot.sentence))
    return :replaced
  }

  if @reviews.size >= most_reviews { return :no_room }
  @last_id -= 1
  @reviews[signature] = Review {
    id: @last_id,
    guest: pasted.guest,
    date: pasted.date,
    text: pasted.text,
  }

  :added
}

// Gives a review a new hotel, date and guest. Returns false if another review has those.
pub fn Guestbook.refile(edit self, from: Signature, hotel: Int, date: Date, guest: Text) -> Bool {
  require @reviews.has(from)
  spec own = Signature { hotel, date, guest: names.key(guest) }
  spec earlier = (old @reviews)[from]
  claim result == (own == from or not old @reviews.has(own))
  claim if not result { identical(self, old self) }
  claim if result {
    @reviews.get(own) == Review { ..earlier, date, guest }
      and (own == from or not @reviews.has(from))
  }

  claim every other: Signature {
    other == from or other == own or @reviews.get(other) == (old @reviews).get(other)
  }

  claim @reviews.size == old @reviews.size and @last_id == old @last_id
  claim identical(@corrections, old @corrections)

  to = Signature { hotel, date, guest: names.key(guest) }
  if to != from and @reviews.has(to) { return false }
  review = @reviews.swap_remove(from) else panic("it's required to be there")
  @reviews[to] = Review { ..review, date, guest }
  true
}

// Returns false if there's no such review.
pub fn Guestbook.delete(edit self, review_id: Int) -> Bool {
  claim result == any _, review in old @reviews { review.id == review_id }
  claim every signature, review in old @reviews {
    @reviews.get(signature) == (if review.id == review_id { none } else { some(review) })
  }

  claim every spot, _ in old @corrections.stances {
    @corrections.stances.has(spot) == (spot.review_id != review_id)
  }

  claim every signature, _ in @reviews { old @reviews.has(signature) }
  claim keeps_ids(old self, self) and adds_no_correction(old self, self)

  if not @reviews.any((_, review) => review.id == review_id) { return false }
  @reviews.retain((_, review) => review.id != review_id)
  @corrections.stances.retain((spot, _) => spot.review_id != review_id)
  true
}

pub fn Guestbook.delete_hotel(edit self, hotel: Int) {
  claim every signature: Signature {
    @reviews.get(signature)
      == (if signature.hotel == hotel { none } else { (old @reviews).get(signature) })
  }

  claim every spot, _ in old @corrections.stances {
    @corrections.stances.has(spot) == any _, review in @reviews { review.id == spot.review_id }
  }

  claim keeps_ids(old self, self) and adds_no_correction(old self, self)

  @reviews.retain((signature, _) => signature.hotel != hotel)
  @corrections.stances.retain((spot, _) => @reviews.any((_, it) => it.id == spot.review_id))
}

// Returns false, and changes nothing, if it would correct a sentence that's no longer there.
pub fn Guestbook.correct(edit self, changes: [Correction]) -> Bool {
  claim result == every it in changes { it.stance is none or old @has_sentence(it.spot) }
  claim if result {
    corrections.is_applied(old @corrections, @corrections, changes)
  }

  claim if not result { identical(self, old self) }
  claim identical(@reviews, old @reviews) and @last_id == old @last_id

  if changes.any(it => it.stance is not none and not @has_sentence(it.spot)) { return false }
  @corrections.apply(changes)
  true
}

fn Guestbook.has_sentence(self, spot: Spot) -> Bool {
  @reviews.any((_, it) => it.id == spot.review_id and sentences.split(it.text).has(spot.sentence))
}

// The ids that were given out since then aren't used again.
pub fn Guestbook.go_back_to(edit self, earlier: Guestbook) {
  self = Guestbook { ..earlier, last_id: min(@last_id, earlier.last_id) }
}

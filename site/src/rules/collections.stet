// The traveler's own hotels, the ways to change them, and how a change is undone.
import json { Json }
import ./ballots { ReadHotel }
import ./corrections { Correction, Corrections }
import ./guestbooks { Guestbook, Signature }
import ./hotels { Hotel }
import ./listings { Listing }
import ./names
import ./pastes { Fault }
import ./review_edits { ReviewEdit }
import ./topics { Topic }

pub const most_hotels = 20

// A hotel's number is never given to another, even after Undo, so a form that was left open can't
// change the wrong one.
pub type Collection {
  pub readonly hotels: Map<Int, Listing>,
  pub readonly guestbook: Guestbook,
  last_hotel: Int,
}
  claim @hotels.size <= 20
  claim every number, _ in @hotels { number <= @last_hotel }
  claim every signature, _ in @guestbook.reviews { @hotels.has(signature.hotel) }
  // allow(slow-guard): there are at most 20.
  claim every number, one in @hotels {
    every other_number, other in @hotels {
      number == other_number or names.key(one.name) != names.key(other.name)
    }
  }

pub Collection is Json

pub proof fn a_saved_collection_reads_back(mine: Collection) {
  claim json.try_decode<Collection>(json.encode(mine)) == mine
}

// Reads what this page or an earlier one saved.
pub fn load(saved: Str) -> Collection? {
  claim (result is none) == (json.try_decode<Collection>(saved) is none)
  claim if result is some(mine) { not mine.guestbook.needs_recut }
  claim if json.try_decode<Collection>(saved) is some(it) and not it.guestbook.needs_recut {
    result == it
  }

  var mine = try json.try_decode<Collection>(saved)
  mine.guestbook.recut()
  mine
}

pub fn Collection.new() -> Collection {
  Collection { hotels: Map(), guestbook: Guestbook(), last_hotel: 0 }
}

// None of the town's hotels has an id like this.
fn id_of(number: Int) -> Text { "my-{number}" }

// This is none for one of the town's.
pub fn number_of(hotel_id: Str) -> Int? { (try hotel_id.strip_prefix("my-")).to_int() }

// The hotels in the form that the town's have, in the order that they were added.
pub fn Collection.all(self) -> List<Hotel> {
  @hotels.map((number, listing) => Hotel {
    id: id_of(number),
    name: listing.name,
    area: listing.area,
    price: listing.price,
    brochure: "",
    renovation: listing.renovation,
    reviews: @guestbook.newest_first(number),
  })
}

// However often a review is pasted, its guest has one ballot for that hotel and date.
pub proof fn a_guest_votes_once(
  mine: Collection,
  source: ReadHotel,
  topic: Topic,
  corrections: Corrections,
) {
  claim if mine.all().has(source.hotel) {
    cast = ballots.cast(source, topic, corrections)
    every at, one in cast {
      every other_at, other in cast {
        at == other_at
          or one.review.date != other.review.date
          or names.key(one.review.guest) != names.key(other.review.guest)
      }
    }
  }
}

pub type Change =
  | add_hotel(Listing)
  | edit_hotel(number: Int, listing: Listing)
  | delete_hotel(Int)
  | paste(number: Int, text: Text)
  | edit_review(ReviewEdit)
  | delete_review(Int)
  | correct(review: Signature, changes: List<Correction>)

// What a change names may have gone, through Undo or another tab. An edit of a review names both a
// review and a hotel, so its refusals say which. Every other change has `target_gone`.
pub type Refusal =
  | too_many_hotels
  | name_taken
  | target_gone
  | faulty_paste(line: Int, fault: Fault)
  | too_many_reviews(line: Int)
  | edited_review_gone
  | destination_gone  // That's the hotel that the edit would move its review to.
  | signature_taken

// What a paste did with its reviews.
pub data Counts { added: Int = 0, replaced: Int = 0, skipped: Int = 0 }

// The collection on each side of a change. Only `apply` makes one.
pub type Step {
  pub readonly before: Collection,
  pub readonly after: Collection,
  pub readonly counts: Counts,
}

pub fn Collection.apply(edit self, change: Change) -> Step {
  claim if fails { identical(self, old self) }
  claim if succeeds {
    identical(result.before, old self) and identical(result.after, self)
  }

  // Corrections that have been moved to their new sentences aren't moved again.
  claim @guestbook.needs_recut == old @guestbook.needs_recut

  // No id passes from one review to another, and only a correction makes one.
  claim change is :edit_review(_) or guestbooks.keeps_ids(old @guestbook, @guestbook)
  claim change is :correct(_, _) or guestbooks.adds_no_correction(old @guestbook, @guestbook)

  // So a guest's words are never overruled by what the traveler said of another review.
  claim if change is not :correct(_, _) | :edit_review(_) {
    every signature, review in @guestbook.reviews {
      every spot, _ in @guestbook.corrections.stances {
        if spot.review_id == review.id { old @guestbook.reviews.get(signature)?.id == review.id }
      }
    }
  }

  // A correction is only taken for the hotel, date and guest that it was made on.
  claim if succeeds and change is :correct(review, changes) {
    corrections.is_applied(old @guestbook.corrections, @guestbook.corrections, changes)
      and every it in changes { @guestbook.reviews.get(review)?.id == it.spot.review_id }
  }

  // Adding or editing a hotel loses no review or correction, and nor does a paste lose a review.
  claim if change is :add_hotel(_) | :edit_hotel(_, _) { identical(@guestbook, old @guestbook) }
  claim if change is :paste(_, _) {
    every signature, _ in old @guestbook.reviews { @guestbook.reviews.has(signature) }
  }

  // An edit loses no review or correction, and changes no text. Each id stays with its text, so no
  // correction passes to another review.
  claim if change is :edit_review(_) {
    @guestbook.reviews.size == old @guestbook.reviews.size
      and identical(@guestbook.corrections, old @guestbook.corrections)
      and identical(@hotels, old @hotels)
      and @guestbook.last_id == old @guestbook.last_id
      and every _, earlier in old @guestbook.reviews {
        any _, review in @guestbook.reviews {
          review.id == earlier.id and review.text == earlier.text
        }
      }
  }

  // It changes just what it names, in just the review that it names.
  claim if succeeds and change is :edit_review(wanted) {
    is_edited(old @guestbook, @guestbook, wanted)
  }

  // It's only refused if its review or hotel has gone, or another review is in the way.
  claim if change is :edit_review(wanted) { succeeds == can_edit(old self, wanted) }

  // A paste can be refused partway through.
  var after = copy self, counts = Counts {}
  match change {
    :add_hotel(listing) => after.add_hotel(listing)
    :edit_hotel(number, listing) => after.edit_hotel(number, listing)
    :delete_hotel(number) => after.delete_hotel(number)
    :paste(number, text) => counts = after.paste(number, text)
    :edit_review(wanted) => after.edit_review(wanted)
    :delete_review(id) => if not after.guestbook.delete(id) { fail Refusal.target_gone }
    :correct(review, changes) => {
      // The ids start again if what was saved is lost, and a tab may not have heard of that.
      id = after.guestbook.reviews.get(review)?.id
      if changes.any(it => id != it.spot.review_id) { fail Refusal.target_gone }
      if not after.guestbook.correct(changes) { fail Refusal.target_gone }
    }
  }

  Step { before: replace(edit self, after), after, counts }
}

fn Collection.add_hotel(edit self, listing: Listing) {
  claim succeeds == (old @hotels.size < 20 and not old @has_name(listing.name))
  claim if succeeds { @hotels.values() == old @hotels.values() + [listing] }

  if @hotels.size >= most_hotels { fail Refusal.too_many_hotels }
  if @has_name(listing.name) { fail Refusal.name_taken }
  @last_hotel += 1
  @hotels[@last_hotel] = listing
}

fn Collection.edit_hotel(edit self, number: Int, listing: Listing) {
  claim succeeds
    == (old @hotels.has(number) and not old @has_name(listing.name, apart_from: number))
  claim if succeeds { @hotels.get(number) == listing }
  claim every other: Int {
    other == number or @hotels.get(other) == (old @hotels).get(other)
  }

  if not @hotels.has(number) { fail Refusal.target_gone }
  if @has_name(listing.name, apart_from: number) { fail Refusal.name_taken }
  @hotels[number] = listing
}

fn Collection.has_name(self, name: Str, apart_from: Int? = none) -> Bool {
  @hotels.any((number, other) => apart_from != number and names.key(other.name) == names.key(name))
}

fn Collection.delete_hotel(edit self, number: Int) {
  claim not @hotels.has(number)
  claim every other: Int {
    other == number or @hotels.get(other) == (old @hotels).get(other)
  }

  if not @hotels.has(number) { fail Refusal.target_gone }
  @guestbook.delete_hotel(number)
  @hotels.retain((other, _) => other != number)
}

fn Collection.paste(edit self, number: Int, text: Str) -> Counts {
  claim if succeeds {
    @guestbook.reviews.size == old @guestbook.reviews.size + result.added
  }

  claim if succeeds and pastes.split(text) returns parts {
    result.added + result.replaced + result.skipped == parts.size
      and every part in parts { part.content is :review(_) }
  }

  if not @hotels.has(number) { fail Refusal.target_gone }

  var counts = Counts {}
  for part in pastes.split(text) {
    match part.content {
      :faulty(fault) => fail Refusal.faulty_paste(part.line, fault)
      :review(pasted) => match @guestbook.put(number, pasted) {
        :added => counts.added += 1
        :replaced => counts.replaced += 1
        :skipped => counts.skipped += 1
        :no_room => fail Refusal.too_many_reviews(part.line)
      }
    }
  }

  counts
}

fn Collection.edit_review(edit self, wanted: ReviewEdit) {
  from = @guestbook.signature_of(wanted.shown.id) else fail Refusal.edited_review_gone
  review = @guestbook.reviews[from]
  if not wanted.is_for(review) { fail Refusal.edited_review_gone }

  hotel = wanted.hotel else from.hotel
  if not @hotels.has(hotel) { fail Refusal.destination_gone }

  (date, guest) = (wanted.date else review.date, wanted.guest else review.guest)
  if not @guestbook.refile(from, hotel, date, guest) { fail Refusal.signature_taken }
}

spec fn signature_after(wanted: ReviewEdit, before: Signature) -> Signature {
  Signature {
    hotel: wanted.hotel else before.hotel,
    date: wanted.date else before.date,
    guest: if wanted.guest is some(name) { names.key(name) } else { before.guest },
  }
}

spec fn is_edited(before: Guestbook, after: Guestbook, wanted: ReviewEdit) -> Bool {
  every signature, earlier in before.reviews {
    if earlier.id == wanted.shown.id {
      after.reviews.get(signature_after(wanted, signature)) is some(review)
        and review.id == earlier.id
        and review.date == (wanted.date else earlier.date)
        and review.guest == (wanted.guest else earlier.guest)
    } else {
      after.reviews.get(signature) == earlier
    }
  }
}

spec fn can_edit(mine: Collection, wanted: ReviewEdit) -> Bool {
  any signature, review in mine.guestbook.reviews {
    to = signature_after(wanted, signature)
    review.id == wanted.shown.id
      and (review.text == wanted.shown.text
        or (review.date == wanted.shown.date and review.guest == wanted.shown.guest))
      and mine.hotels.has(to.hotel)
      and (to == signature or not mine.guestbook.reviews.has(to))
  }
}

// Returns false if the collection has changed since that step.
pub fn Collection.undo(edit self, step: Step) -> Bool {
  claim result == (old self == step.after)
  claim if result {
    identical(@hotels, step.before.hotels)
      and identical(@guestbook.reviews, step.before.guestbook.reviews)
      and identical(@guestbook.corrections, step.before.guestbook.corrections)
      and @guestbook.needs_recut == step.before.guestbook.needs_recut
  }

  // Undo never erases a later change, such as another tab's.
  claim if not result { identical(self, old self) }

  // It doesn't free an id for another review to take.
  claim @guestbook.last_id <= old @guestbook.last_id

  if self != step.after { return false }
  @hotels = step.before.hotels
  @guestbook.go_back_to(step.before.guestbook)
  @last_hotel = max(@last_hotel, step.before.last_hotel)
  true
}

// The traveler's own hotels, which are saved in the browser. A change that's refused saves
// nothing. If it came from a form, it fails with a `collections.Refusal` for the form to show.
import storage
import widgets/dialog
import widgets/toasts
import ./address
import ./reports
import ./rules/collections { Change, Collection, Step }
import ./rules/corrections { Correction }
import ./rules/hotels { Hotel, Review }
import ./rules/listings { Listing }
import ./rules/review_edits { ReviewEdit }
import ./trip
import ./views/wording

live saved = storage.slot(
  "hotels",
  Collection(),
  from_text: collections.load,
  on.outside_change: reports.withdraw_undo(),
)

pub live is_unreadable = @saved.is_unreadable
pub live is_blank = @saved.value.hotels.is_empty()
pub live listed = @saved.value.hotels
pub live hotels = @saved.value.all()
pub live corrected = @saved.value.guestbook.corrections

pub fn add_hotel(listing: Listing) {
  reports.offer_undo("Added {listing.name}.", :in_collection(write(:add_hotel(listing))))
}

pub fn edit_hotel(number: Int, listing: Listing) {
  save(:edit_hotel(number, listing), _ => :with_undo("Changed {listing.name}."))
}

pub action delete_hotel(number: Int, hotel: Hotel) {
  skip if running

  is_agreed = await dialog.confirm(
    "Delete {hotel.name}?",
    detail: "{hotel.reviews.size.with_noun("review", "reviews")} will go with it, and so will any corrections that you made there.",
    accept: "Delete",
    is_destructive: true,
  )
  if not is_agreed { return }

  step = write(:delete_hotel(number)) catch why { return reports.refuse(why) }
  if address.hotel_id == hotel.id { address.close_hotel() }

  // Another tab may have pasted more since the question was asked.
  gone = step.before.guestbook.reviews.size - step.after.guestbook.reviews.size
  message = "Deleted {hotel.name}, with {gone.with_noun("review", "reviews")}."
  reports.offer_undo(message, :in_collection(step))
}

pub fn paste(number: Int, text: Str) {
  save(:paste(number, text), step => {
    what = wording.pasted(step.counts)

    // If all were skipped there's nothing to undo, and the last change still can be.
    if step.counts.added + step.counts.replaced == 0 { :plain(what) } else { :with_undo(what) }
  })
}

pub fn edit_review(wanted: ReviewEdit) {
  // Another tab may have made the same change, which leaves nothing to undo here.
  save(:edit_review(wanted), step => {
    if step.after == step.before { :silent } else { :with_undo(described(wanted, step.after)) }
  })
}

fn described(wanted: ReviewEdit, after: Collection) -> Text {
  signature = after.guestbook.signature_of(wanted.shown.id) else panic("an edit loses no review")
  moved = if wanted.hotel is some(to) { ", and moved it to {after.hotels[to].name}" } else { "" }
  "Changed {after.guestbook.reviews[signature].guest}'s review{moved}."
}

pub fn delete_review(review: Review) {
  save(:delete_review(review.id), _ => :with_undo("Deleted {review.guest}'s review.")) catch why {
    reports.refuse(why)
  }
}

pub fn correct(review_id: Int, changes: List<Correction>, what: Str) {
  shown = @saved.value.guestbook.signature_of(review_id) else return reports.refuse(:target_gone)
  save(:correct(shown, changes), _ => :with_undo(what)) catch why { reports.refuse(why) }
}

// What the traveler is told of a change. Any moves between groups are added to the text.
type Report = with_undo(Text) | plain(Text) | silent

fn save(change: Change, report_of: fn(Step) -> Report) {
  before = copy trip.hotels
  step = write(change)
  match report_of(step) {
    :with_undo(what) =>
      reports.offer_undo(reports.with_moves(what, before, :mine), :in_collection(step))
    :plain(what) => toasts.show(reports.with_moves(what, before, :mine))
    :silent => {}
  }
}

// These two work on the newest saved collection, which this tab may not have heard of yet.
fn write(change: Change) -> Step { @saved.change(it => it.apply(change)) }

pub fn undo(step: Step) -> Bool { @saved.change(it => it.undo(step)) }

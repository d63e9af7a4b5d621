// The traveler's own hotels, which are saved in the browser. A change that's refused fails with a
// `collections.Refusal`, and saves nothing.
import storage
import widgets/toasts
import ./reports
import ./rules/collections { Change, Collection, Step }
import ./rules/corrections { Correction }
import ./rules/listings { Listing }
import ./trip
import ./views/wording

live saved = storage.slot("hotels", Collection(), on.outside_change: reports.withdraw_undo())

pub live is_unreadable = @saved.is_unreadable
pub live is_blank = @saved.value.hotels.is_empty()
pub live listed = @saved.value.hotels
pub live hotels = @saved.value.all()
pub live corrected = @saved.value.guestbook.corrections

pub fn add_hotel(listing: Listing) {
  reports.offer_undo("Added {listing.name}.", :in_collection(write(:add_hotel(listing))))
}

pub fn edit_hotel(number: Int, listing: Listing) {
  save(:edit_hotel(number, listing), "Changed {listing.name}.")
}

pub fn paste(number: Int, text: Str) {
  before = copy trip.hotels
  step = write(:paste(number, text))
  message = reports.with_moves(wording.pasted(step.counts), before, :mine)

  // If all were skipped there's nothing to undo, and the last change still can be.
  if step.counts.added + step.counts.replaced == 0 {
    toasts.show(message)
  } else {
    reports.offer_undo(message, :in_collection(step))
  }
}

pub fn correct(changes: List<Correction>, what: Str) { save(:correct(changes), what) }

fn save(change: Change, what: Str) {
  before = copy trip.hotels
  step = write(change)
  reports.offer_undo(reports.with_moves(what, before, :mine), :in_collection(step))
}

// These two work on the newest saved collection, which this tab may not have heard of yet.
fn write(change: Change) -> Step { @saved.change(it => it.apply(change)) }

pub fn undo(step: Step) -> Bool { @saved.change(it => it.undo(step)) }

// The traveler's own hotels, which are saved in the browser. A change that's refused fails with a
// `collections.Refusal`, and saves nothing.
import storage
import ./reports
import ./rules/collections { Change, Collection, Step }
import ./rules/listings { Listing }
import ./trip

live saved = storage.slot("hotels", Collection(), on.outside_change: reports.withdraw_undo())

pub live is_unreadable = @saved.is_unreadable
pub live is_blank = @saved.value.hotels.is_empty()
pub live listed = @saved.value.hotels
pub live hotels = @saved.value.all()

pub fn add_hotel(listing: Listing) {
  reports.offer_undo("Added {listing.name}.", :in_collection(write(:add_hotel(listing))))
}

pub fn edit_hotel(number: Int, listing: Listing) {
  before = copy trip.hotels
  step = write(:edit_hotel(number, listing))
  reports.offer_undo("Changed {listing.name}. {reports.moves_since(before)}", :in_collection(step))
}

// These two work on the newest saved collection, which this tab may not have heard of yet.
fn write(change: Change) -> Step { @saved.change(it => it.apply(change)) }

pub fn undo(step: Step) -> Bool { @saved.change(it => it.undo(step)) }

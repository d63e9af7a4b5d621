// Tells the traveler what a change did, and offers to undo it.
import widgets/toasts
import ./collection
import ./notebook
import ./rules/collections
import ./rules/evidence { Assessment }
import ./rules/notebooks
import ./rules/shortlist
import ./trip { HotelSet }
import ./views/wording

pub type Step = in_notebook(notebooks.Step) | in_collection(collections.Step)

// Moves are only reported for the chosen set, so a change to the other says nothing of them.
pub fn with_moves(what: Str, before: [Assessment], changed: HotelSet) -> Text {
  if changed != trip.chosen_set { return what }
  "{what} {wording.moves(shortlist.moves(before, trip.hotels, trip.ticked))}"
}

pub fn refuse(why: collections.Refusal) { toasts.show(wording.refusal(why), kind: :error) }

// Only the latest change can be undone, since Undo puts back the whole notebook or collection.
pub action offer_undo(message: Text, step: Step) {
  restart if running

  if not await toasts.show_with_button(message, "Undo") { return }
  is_undone = match step {
    :in_notebook(it) => notebook.undo(it)
    :in_collection(it) => collection.undo(it)
  }

  if not is_undone {
    toasts.show("That can't be undone, since another tab has made a change.")
  }
}

// Another tab's change can't be undone from here.
pub fn withdraw_undo() { offer_undo.stop() }

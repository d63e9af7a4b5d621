// What the traveler has taught the reader. It's saved in the browser, and each change reports what
// it did to the shortlist.
import storage
import widgets/dialog
import ./reports
import ./rules/corrections { Correction }
import ./rules/notebooks { Change, Notebook, Step }
import ./rules/phrases { Phrase }
import ./trip { HotelSet }
import ./views/wording

live saved = storage.slot("notebook", Notebook {}, on.outside_change: reports.withdraw_undo())

pub live is_unreadable = @saved.is_unreadable
pub live is_blank = @saved.value == Notebook {}
pub live corrected = @saved.value.corrections
pub live phrase_list = @saved.value.phrase_list()
pub live has_own_phrases = @saved.value.own_phrases is not none

pub fn correct(changes: List<Correction>, what: Str) { save(:correct(changes), what) }

pub fn revise_phrases(removed: List<Text>, added: List<Phrase>) {
  if removed.is_empty() and added.is_empty() { return }
  save(:revise_phrases(removed, added), wording.revision(@phrase_list, removed, added))
}

pub action restore_phrases() {
  skip if running

  is_agreed = await dialog.confirm(
    "Restore the original list?",
    detail: "Your changes to the list will be lost. Your corrections will be kept.",
    accept: "Restore",
    is_destructive: true,
  )
  if is_agreed { save(:restore_phrases, "The original list is back.") }
}

fn save(change: Change, what: Str) {
  before = copy trip.hotels
  step = write(change)
  changed: HotelSet = if change is :correct(_) { :town } else { trip.chosen_set }
  reports.offer_undo(reports.with_moves(what, before, changed), :in_notebook(step))
}

// These two work on the newest saved notebook, which this tab may not have heard of yet.
fn write(change: Change) -> Step { @saved.change(it => it.apply(change)) }

pub fn undo(step: Step) -> Bool { @saved.change(it => it.undo(step)) }

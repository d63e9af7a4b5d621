// What the traveler has taught the reader. It's saved in the browser, and each change reports what
// it did to the shortlist.
import json { Json }
import storage
import widgets/toasts
import ./rules/corrections { Correction, Corrections }
import ./rules/evidence { Assessment }
import ./rules/phrases { Phrase, PhraseList }
import ./rules/shortlist
import ./rules/starter_phrases
import ./trip
import ./views/wording

// `own_phrases` is none until the list has been edited.
data Notebook { corrections: Corrections = Corrections {}, own_phrases: PhraseList? = none }
Notebook is Json

// Undo would erase what another tab has just saved, so that withdraws the offer.
live saved = storage.slot("notebook", Notebook {}, on.outside_change: report.stop())

pub live is_blank = @saved.value == Notebook {}
pub live corrected = @saved.value.corrections
pub live phrase_list = @saved.value.own_phrases else starter_phrases.list
pub live has_own_phrases = @saved.value.own_phrases is not none

pub fn correct(changes: List<Correction>) {
  before = snapshot()
  @saved.change(it => it.corrections.apply(changes))
  report(
    if changes.all(it => it.stance is none) { "Correction removed." } else { "Corrected." },
    before,
  )
}

pub fn revise_phrases(removed: List<Text>, added: List<Phrase>) {
  if removed.is_empty() and added.is_empty() { return }

  before = snapshot()
  what = wording.revision(@phrase_list, removed, added)
  @saved.change(it => {
    var list = it.own_phrases else starter_phrases.list
    list.revise(removed, added)
    it.own_phrases = list
  })

  report(what, before)
}

pub fn restore_phrases() {
  before = snapshot()
  @saved.change(it => it.own_phrases = none)
  report("The original list is back.", before)
}

data Snapshot { notebook: Notebook, hotels: List<Assessment> }

fn snapshot() -> Snapshot { Snapshot { notebook: @saved.value, hotels: trip.hotels } }

// Only the latest change can be undone, since Undo puts back the whole notebook.
action report(what: Text, before: Snapshot) {
  restart if running

  moves = shortlist.moves(before.hotels, trip.hotels, trip.ticked)
  if await toasts.show_with_button("{what} {wording.moves(moves)}", "Undo") {
    @saved.set(before.notebook)
  }
}

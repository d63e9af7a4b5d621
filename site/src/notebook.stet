// What the traveler has taught the reader. It's saved in the browser, and each change reports what
// it did to the shortlist.
import json { Json }
import storage
import widgets/toasts
import ./rules/corrections { Correction, Corrections }
import ./rules/evidence { Assessment }
import ./rules/shortlist
import ./trip
import ./views/wording

data Notebook { corrections: Corrections = Corrections {} }
Notebook is Json

// Undo would erase what another tab has just saved, so that withdraws the offer.
live saved = storage.slot("notebook", Notebook {}, on.outside_change: report.stop())

pub live corrected = @saved.value.corrections

pub fn correct(changes: List<Correction>) {
  before = snapshot()
  @saved.change(it => it.corrections.apply(changes))
  report(
    if changes.all(it => it.stance is none) { "Correction removed." } else { "Corrected." },
    before,
  )
}

data Snapshot { notebook: Notebook, hotels: List<Assessment> }

fn snapshot() -> Snapshot { Snapshot { notebook: @saved.value, hotels: trip.hotels } }

// Only the latest change can be undone, since Undo puts back the whole notebook.
action report(what: Text, before: Snapshot) {
  restart if running

  moves = shortlist.moves(before.hotels, trip.hotels, trip.ticked)
  if await toasts.show_with_button("{what} {wording.moves(moves)}", "Undo") {
    @saved.set(before.notebook)
  }
}

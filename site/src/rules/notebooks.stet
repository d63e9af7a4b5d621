// What the traveler has taught the reader, the ways to change that, and how a change is undone.
import json { Json }
import ./corrections { Correction, Corrections }
import ./phrases { Phrase, PhraseList }
import ./starter_phrases

// `own_phrases` is none until the list has been edited.
pub data Notebook { corrections: Corrections = Corrections {}, own_phrases: PhraseList? = none }
pub Notebook is Json

pub proof fn a_saved_notebook_reads_back(notebook: Notebook) {
  claim json.try_decode<Notebook>(json.encode(notebook)) == notebook
}

pub fn Notebook.phrase_list(self) -> PhraseList { @own_phrases else starter_phrases.list }

pub type Change =
  | correct(List<Correction>)
  | revise_phrases(removed: List<Text>, added: List<Phrase>)
  | restore_phrases

// The notebook on each side of a change. Only `apply` makes one.
pub type Step { pub readonly before: Notebook, pub readonly after: Notebook }

pub fn Notebook.apply(edit self, change: Change) -> Step {
  claim identical(result.before, old self) and identical(result.after, self)

  // A correction leaves the phrase list alone, and no change to the list loses a correction.
  claim match change {
    :correct(changes) => corrections.is_applied(old @corrections, @corrections, changes)
      and @own_phrases == old @own_phrases
    :revise_phrases(removed, added) => @own_phrases is some(list)
      and phrases.is_revision((old @own_phrases) else starter_phrases.list, list, removed, added)
      and identical(@corrections, old @corrections)
    :restore_phrases => @own_phrases is none and identical(@corrections, old @corrections)
  }

  before = copy self
  match change {
    :correct(changes) => @corrections.apply(changes)
    :revise_phrases(removed, added) => {
      var list = @phrase_list()
      list.revise(removed, added)
      @own_phrases = list
    }
    :restore_phrases => @own_phrases = none
  }

  Step { before, after: self }
}

// Returns false if the notebook has changed since that step.
pub fn Notebook.undo(edit self, step: Step) -> Bool {
  claim result == (old self == step.after)
  claim if result { identical(self, step.before) }

  // Undo never erases a later change, such as another tab's.
  claim if old self != step.after { identical(self, old self) }

  if self != step.after { return false }
  self = step.before
  true
}

// Where the traveler pastes reviews into a hotel of their own.
import unicode
import widgets/dialog
import ../collection
import ../rules/collections { Refusal }
import ../rules/form_text
import ./wording

// It stays open if another tab deletes the hotel, so that the text isn't lost.
data Target { number: Int, name: Text }

var opened: Target? = none

pub fn open(number: Int, name: Str) { @opened = Target { number, name } }

const example = """
  2026-11-03 Maria
  Very quiet room, and a great bed.
  2026-10-12 Tom
  The bar was loud.
  """

// A click outside doesn't close it, since that would lose what was pasted.
pub view PasteDialog() {
  if @opened is some(target) {
    <dialog.AlertDialog class="paste" aria-label="Paste reviews" on.close={@opened = none}>
      <Box target={target}/>
    </dialog.AlertDialog>
  }
}

view Box(target: Target) {
  var text = ""
  var problem: Text? = none

  fn save() {
    collection.paste(target.number, @text) catch refusal {
      @problem = wording.refusal(refusal) + quoted_line(refusal, @text)
      return
    }

    @opened = none
  }

  <form on.submit={save()}>
    <h2>"Paste reviews of {target.name}"</h2>
    <div class="how">
      <p>
        "Start each review with a line that has its date and the guest's name. If you paste one again, it's skipped, or replaced if its text has changed."
      </p>
      <pre>{example}</pre>
    </div>
    <label>"Reviews" <textarea rows="8" autofocus value={edit @text}></textarea></label>
    if @problem is some(why) { <p class="alert danger" role="alert">{why}</p> }
    <footer>
      <button type="button" on.click={@opened = none}>"Cancel"</button>
      <button class="primary" disabled={form_text.trim(@text).is_empty()}>"Add reviews"</button>
    </footer>
  </form>
}

// The box has no line numbers, so this helps to find the place in a long paste.
fn quoted_line(refusal: Refusal, text: Str) -> Text {
  match refusal {
    :faulty_paste(line, _) | :too_many_reviews(line) =>
      " Look for “{unicode.truncate(form_text.trim(text.lines()[line - 1]), 50)}”."
    else => ""
  }
}

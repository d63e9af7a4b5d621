// Where the traveler fixes a pasted review's date, guest or hotel.
import widgets/dialog
import ../collection
import ../rules/hotels { Review }
import ../rules/names
import ../rules/review_edits { Form, Mistake }
import ./wording

// It stays open if another tab deletes the review or its hotel, so that what was typed isn't lost.
data Opened { review: Review, hotel: Int }

var opened: Opened? = none

pub fn open(review: Review, hotel: Int) { @opened = Opened { review, hotel } }

// A click outside doesn't close it, since that would lose what was typed.
pub view ReviewForm() {
  if @opened is some(it) {
    title = "Edit {it.review.guest}'s review"

    <dialog.AlertDialog class="review-form" aria-label={title} on.close={@opened = none}>
      <Fields title={title} review={it.review} hotel={it.hotel} key={it.review.id}/>
    </dialog.AlertDialog>
  }
}

view Fields(title: Str, review: Review, hotel: Int) {
  var typed = Form.of(review, hotel)
  var problem: Text? = none

  fn save() {
    changes = @typed.changes(review, hotel) catch mistake {
      @problem = reason(mistake)
      return
    }

    if changes is some(wanted) {
      collection.edit_review(wanted) catch refusal {
        @problem = wording.refusal(refusal)
        return
      }
    }

    @opened = none
  }

  <form on.submit={save()}>
    <h2>{title}</h2>
    <div class="pair">
      <label>
        "Date" <input autocomplete="off" placeholder="YYYY-MM-DD" value={edit @typed.date}/>
      </label>
      <label>"Guest" <input autocomplete="off" value={edit @typed.guest}/></label>
    </div>
    <HotelChoice chosen={edit @typed.hotel}/>
    if @problem is some(why) { <p class="alert danger" role="alert">{why}</p> }
    <footer>
      <button type="button" on.click={@opened = none}>"Cancel"</button>
      <button class="primary">"Save"</button>
    </footer>
  </form>
}

// If another tab deletes the chosen hotel, it stays in the list, or the field would go blank.
view HotelChoice(edit chosen: Int) {
  var chosen_name = name_of(@chosen)

  live choices = collection.listed.map((number, listing) => (number, Text(listing.name)))
    + (if collection.listed.has(@chosen) { [] } else { [(@chosen, @chosen_name)] })

  <label>
    "Hotel"
    <select value={edit @chosen} on.change={@chosen_name = name_of(@chosen)}>
      for choice in @choices key choice.0 { <option value="{choice.0}">{choice.1}</option> }
    </select>
  </label>
}

fn name_of(number: Int) -> Text { collection.listed.get(number)?.name else "A deleted hotel" }

table reason(mistake: Mistake) -> Text {
  :no_date   => "Give the review's date, such as 2026-11-03."
  :bad_date  => "There's no such date. Write it as year-month-day, such as 2026-11-03."
  :no_name   => "Give the guest's name."
  :long_name => "A name can't have more than {names.longest} characters."
}

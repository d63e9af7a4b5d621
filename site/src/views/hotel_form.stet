// Where the traveler adds a hotel of their own, or edits one.
import widgets/dialog
import ../collection
import ../rules/listings { Form, Mistake }
import ../rules/names
import ../rules/topics { Topic }
import ./wording

// A new hotel has no number yet.
data Opened { number: Int?, form: Form }

var opened: Opened? = none

pub fn add() { @opened = Opened { number: none, form: Form {} } }

pub fn change(number: Int) {
  @opened = Opened { number, form: Form.of(collection.listed.get(number) else return) }
}

// A click outside doesn't close it, since that would lose what was typed.
pub view HotelForm() {
  if @opened is some(it) {
    title = if it.number is none { "Add a hotel" } else { "Edit {it.form.name}" }

    <dialog.AlertDialog class="hotel-form" aria-label={title} on.close={@opened = none}>
      <Fields title={title} number={it.number} start={it.form}/>
    </dialog.AlertDialog>
  }
}

view Fields(title: Str, number: Int?, start: Form) {
  var typed = start
  var problem: Text? = none

  fn save() {
    listing = @typed.listing() catch mistake {
      @problem = reason(mistake)
      return
    }

    {
      if number is some(known) {
        collection.edit_hotel(known, listing)
      } else {
        collection.add_hotel(listing)
      }
    } catch refusal {
      @problem = wording.refusal(refusal)
      return
    }

    @opened = none
  }

  fn tick(topic: Topic, is_ticked: Bool) {
    @typed.topics.retain(other => other != topic)
    if is_ticked { @typed.topics.push(topic) }
  }

  <form on.submit={save()}>
    <h2>{title}</h2>
    <label>"Name" <input autocomplete="off" value={edit @typed.name}/></label>
    <div class="pair">
      <label>"Dollars a night" <input inputmode="numeric" value={edit @typed.price}/></label>
      <label>"Area (optional)" <input value={edit @typed.area}/></label>
    </div>
    <label><input type="checkbox" checked={edit @typed.is_renovated}/>"It was renovated"</label>
    if @typed.is_renovated {
      <div class="pair">
        <label>"When it ended" <input type="date" value={edit @typed.finished}/></label>
        <label>"What was done" <input value={edit @typed.work}/></label>
      </div>
      <fieldset>
        <legend>"Topics that it affected"</legend>
        <div class="affected">
          for topic in Topic.all {
            <label>
              <input
                type="checkbox"
                aria-label="Affected {topic.label}"
                checked={@typed.topics.has(topic)}
                on.change={tick(topic, checked)}
              />
              {topic.label}
            </label>
          }
        </div>
      </fieldset>
    }
    if @problem is some(why) { <p class="alert danger" role="alert">{why}</p> }
    <footer>
      <button type="button" on.click={@opened = none}>"Cancel"</button>
      <button class="primary">"Save"</button>
    </footer>
  </form>
}

table reason(mistake: Mistake) -> Text {
  :no_name   => "Give the hotel a name."
  :long_name => "A name can't have more than {names.longest} characters."
  :bad_price => "The price has to be in whole dollars, from 1 to 9,999."
  :no_date   => "Give the date that the renovation ended."
  :no_work   => "Say what was done in the renovation."
  :no_topic  => "Tick at least one topic that the renovation affected."
}

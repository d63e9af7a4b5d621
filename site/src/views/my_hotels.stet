// The ways into the traveler's own hotels.
import icons { Icon }
import ../collection
import ../rules/collections
import ../rules/hotels { Hotel }
import ../trip { HotelSet }
import ./hotel_form
import ./paste_dialog

pub view SetSwitch() {
  <div class="switch" role="group" aria-label="Which hotels">
    for it in HotelSet.all {
      <button class="plain" aria-pressed={it == trip.chosen_set} on.click={trip.choose_set(it)}>
        {it.label}
      </button>
    }
  </div>
}

pub view AddButton() {
  <button class="primary" on.click={hotel_form.add()}>
    <Icon name={icons.plus}/>"Add a hotel"
  </button>
}

pub view HowToBegin() {
  <section class="begin">
    <h2>"You have no hotels yet"</h2>
    <ol>
      <li>"Add a hotel that you're thinking of, with its price."</li>
      <li>"Paste in what its guests wrote, from any site."</li>
      <li>"Tick what matters to you, and see whether it makes your shortlist."</li>
    </ol>
    <AddButton/>
    <p class="muted">"It's all saved in this browser, and nothing is sent anywhere."</p>
  </section>
}

// The town's hotels have none.
pub view HotelButtons(hotel: Hotel) {
  number = collections.number_of(hotel.id) else return

  <div class="buttons">
    <button
      class="small"
      class.primary={hotel.reviews.is_empty()}
      aria-label="Paste reviews of {hotel.name}"
      on.click={paste_dialog.open(number, hotel.name)}
    >
      <Icon name={icons.clipboard_paste}/>
      "Paste reviews"
    </button>
    <button class="small ghost" aria-label="Edit {hotel.name}" on.click={hotel_form.change(number)}>
      "Edit"
    </button>
    <button
      class="small ghost"
      aria-label="Delete {hotel.name}"
      on.click={collection.delete_hotel(number, hotel)}
    >
      "Delete"
    </button>
  </div>
}

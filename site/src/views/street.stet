// The town at night, which is also a picture of the shortlist.
import ../address
import ../rules/shortlist { Group }
import ../rules/town
import ../trip
import ./facade { Facade }

pub view Street() {
  <div class="night">
    <div class="page-width">
      <hgroup>
        <h1>"Every hotel says it's quiet. " <em>"Ask the guests."</em></h1>
        <p>{invitation()}</p>
      </hgroup>
      <Legend/>
      <ul
        aria-label={
          if trip.chosen_set == :town { "The hotels of {town.name}" } else { "My hotels" }
        }
      >
        for assessment in trip.hotels key assessment.hotel.id {
          hotel = assessment.hotel
          group = shortlist.group_of(assessment, trip.ticked)
          width = facade.width_of(hotel.id)

          // A few hotels stay the size of the town's, and don't swell to fill the street.
          <li
            style.flex-grow={width}
            style.max-width="{F64(width) / 13.0}rem"
            data-group={group.name}
          >
            <button
              class="plain"
              on.click={address.open_hotel(hotel.id, trip.ticked.first())}
              aria-label="{hotel.name}: {status(group)}"
              data-tip="{hotel.name}: {status(group)}"
            >
              <Facade hotel_id={hotel.id} group={group}/>
              <span class="name">{hotel.name}</span>
            </button>
          </li>
        }
      </ul>
    </div>
  </div>
}

fn invitation() -> Text {
  if trip.chosen_set == :town {
    "Tick what matters to you, and {town.review_count} made-up reviews decide which hotels in {town.name} keep their lights on."
  } else {
    "Tick what matters to you, and the reviews that you paste decide which of your hotels keep their lights on."
  }
}

view Legend() {
  <p class="legend">
    for group in Group.all if not trip.ticked.is_empty() and not trip.hotels.is_empty() {
      <a href="#group-{group.name}" data-group={group.name}>
        "{trip.members(group).size} {legend(group)}"
      </a>
    }
  </p>
}

table legend(group: Group) -> Str {
  :kept     => "shortlisted"
  :unknown  => "unknown"
  :rejected => "complained about"
}

table status(group: Group) -> Str {
  :kept     => "on your shortlist"
  :unknown  => "unknown"
  :rejected => "guests complained"
}

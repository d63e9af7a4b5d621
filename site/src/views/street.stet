// The town at night, which is also a picture of the shortlist.
import ../address
import ../rules/shortlist { Group }
import ../rules/town
import ../trip
import ./facade { Facade }

pub view Street() {
  <div class="night">
    <div class="page-width">
      <hgroup>
        <h1>"Every hotel says it's quiet. " <em>"Ask the guests."</em></h1>
        <p>
          "Tick what matters to you, and {town.review_count} made-up reviews decide which hotels in {town.name} keep their lights on."
        </p>
      </hgroup>
      <Legend/>
      <ul aria-label="The hotels of {town.name}">
        for assessment in trip.hotels key assessment.hotel.id {
          hotel = assessment.hotel
          group = shortlist.group_of(assessment, trip.ticked)

          <li style.flex-grow={facade.width_of(hotel.id)} data-group={group.name}>
            <button
              class="plain"
              on.click={address.open_hotel(hotel.id, trip.ticked.first())}
              aria-label="{hotel.name}: {status(group)}"
              data-tip="{hotel.name}: {status(group)}"
            >
              <Facade hotel_id={hotel.id} group={group}/>
              <span class="name">{hotel.name}</span>
            </button>
          </li>
        }
      </ul>
    </div>
  </div>
}

view Legend() {
  <p class="legend">
    for group in Group.all if not trip.ticked.is_empty() {
      <a href="#group-{group.name}" data-group={group.name}>
        "{trip.members(group).size} {legend(group)}"
      </a>
    }
  </p>
}

table legend(group: Group) -> Str {
  :kept     => "shortlisted"
  :unknown  => "unknown"
  :rejected => "complained about"
}

table status(group: Group) -> Str {
  :kept     => "on your shortlist"
  :unknown  => "unknown"
  :rejected => "guests complained"
}

// The screen that sets every hotel against every topic.
import fields
import extra/data_table
import ../address
import ../rules/evidence { Assessment }
import ../rules/topics { Topic }
import ../trip
import ./my_hotels { HowToBegin }
import ./wording

// The table sorts by these fields. Each topic has the share in favor, or none if it's unknown.
data Row {
  id: Text,
  name: Text,
  price: Int,
  noise: Int?,
  beds: Int?,
  showers: Int?,
  cleanliness: Int?,
  wifi: Int?,
  breakfast: Int?,
}

pub Row is fields.Fields

fn row_of(it: Assessment) -> Row {
  Row {
    id: it.hotel.id,
    name: it.hotel.name,
    price: it.hotel.price,
    noise: it.on(:noise).known_percent(),
    beds: it.on(:beds).known_percent(),
    showers: it.on(:showers).known_percent(),
    cleanliness: it.on(:cleanliness).known_percent(),
    wifi: it.on(:wifi).known_percent(),
    breakfast: it.on(:breakfast).known_percent(),
  }
}

pub view Comparison() {
  live columns = [
    data_table.column("name", "Hotel"),
    data_table.column("price", "A night", numeric: true),
  ].list() + Topic.all.map(topic => data_table.column(topic.name, topic.label, numeric: true))
  live table =
    data_table.table(trip.hotels.map(row_of), row => row.id, @columns, default_sort: "price")

  <div class="page-width screen">
    <header>
      <hgroup>
        <h1>"Side by side"</h1>
        <p>
          "The share of votes in favor, on every topic. Press one to read the quotes behind it."
        </p>
      </hgroup>
    </header>
    if trip.hotels.is_empty() {
      <HowToBegin/>
    } else {
      <div class="comparison">
        <data_table.Table table={@table} label="Hotels by topic" cards={false} class="pin-first">
          view cell(row, field) {
            if Topic.from_name(field) is some(topic) {
              <Share hotel_id={row.id} topic={topic}/>
            } else if field == "price" {
              "${row.price}"
            } else {
              <span class="hotel">{row.name}</span>
            }
          }
        </data_table.Table>
      </div>
    }
  </div>
}

view Share(hotel_id: Str, topic: Topic) {
  assessment = trip.hotels.first_where(it => it.hotel.id == hotel_id) else return
  evidence = assessment.on(topic)
  share = if evidence.known_percent() is some(percent) { "{percent}%" } else { "Unknown" }

  <button
    class="plain share"
    data-tone={evidence.standing.name}
    data-tip={wording.summary(evidence.tally, trip.standard)}
    aria-label="{assessment.hotel.name}, {topic.label}: {share}"
    on.click={address.open_hotel(hotel_id, topic)}
  >
    {share}
  </button>
}

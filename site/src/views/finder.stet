// The main screen: the topics to tick, and the hotels in their three groups.
import icons { Icon }
import ../notebook
import ../rules/evidence { Assessment }
import ../rules/shortlist { Group, Order }
import ../rules/standards { Standard }
import ../trip
import ./filters { Filters }
import ./hotel_card { HotelCard }
import ./my_hotels { AddButton, HowToBegin }
import ./standard_settings { StandardSettings }
import ./street { Street }

pub view Finder() {
  <Street/>
  <Filters/>
  <div class="page-width groups">
    if trip.hotels.is_empty() {
      <HowToBegin/>
    } else {
      for group in Group.all if group == :kept or not trip.ticked.is_empty() {
        <Hotels group={group}/>
      }
    }
  </div>
}

view Hotels(group: Group) {
  live members = trip.members(group)

  <section id="group-{group.name}" tabindex="-1" data-tone={group.name}>
    <header>
      <div>
        <h2>"{title(group)} " <span class="count">"{@members.size}"</span></h2>
        <p class="muted">{description(group)}</p>
      </div>
      if group == :kept {
        <div class="row">
          if trip.chosen_set == :mine { <AddButton/> }
          <StandardSettings/>
          if not trip.ticked.is_empty() {
            <select aria-label="Sort by" value={trip.order} on.change={trip.set_order(value)}>
              for order in Order.all { <option value={order.name}>{order.label}</option> }
            </select>
          }
        </div>
      }
    </header>
    if group == :kept and @members.any(member => is_flattered(member)) {
      <p class="tip">
        <Icon name={icons.lightbulb}/>
        "One hotel is only here because the reader has no ear for sarcasm. Can you find the sentence, and correct it?"
      </p>
    }
    if @members.is_empty() {
      <p class="nobody">{when_empty(group)}</p>
    } else {
      <ul>
        for member in @members key member.hotel.id { <HotelCard assessment={member}/> }
      </ul>
    }
  </section>
}

// The Lantern Inn owes its place to a sarcastic guest, as long as nothing has been changed.
fn is_flattered(member: Assessment) -> Bool {
  member.hotel.id == "lantern"
    and trip.ticked == [:noise]
    and trip.standard == Standard {}
    and notebook.is_blank
}

fn title(group: Group) -> Str {
  match group {
    :kept => if trip.ticked.is_empty() { "All hotels" } else { "Your shortlist" }
    :unknown => "Unknown"
    :rejected => "Guests complained"
  }
}

fn description(group: Group) -> Text {
  if trip.ticked.is_empty() {
    return "Tick what matters to you, and the guests will narrow these down."
  }

  votes = trip.standard.least_mentions.with_noun("vote", "votes")
  percent = trip.standard.least_percent
  match group {
    :kept => "At least {votes} on each topic that you ticked, with {percent}% or more in favor."
    :unknown => "There are too few votes to tell, either way. These may be fine."
    :rejected => "Enough guests spoke up on a topic, and less than {percent}% were in favor."
  }
}

table when_empty(group: Group) -> Str {
  :kept     => "No hotel has enough praise for all of that. Untick a topic, or ask for less evidence."
  :unknown  => "There's enough evidence to place every hotel."
  :rejected => "No hotel is ruled out."
}

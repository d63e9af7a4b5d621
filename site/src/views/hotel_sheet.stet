// A drawer with all of one hotel's evidence.
import icons { Icon }
import widgets/dialog
import widgets/tabs
import ../address
import ../rules/evidence { Assessment }
import ../rules/topics { Topic }
import ../trip
import ./hotel_card { Nameplate, Particulars }
import ./my_hotels { HotelButtons }
import ./quotes { BothSides, Quotes, Sentence }
import ./score { Score }
import ./timeline { Timeline }

// The last tab, which has no topic, shows the reviews in full.
const choices: List<Topic?> = Topic.all.map(topic => some(topic)) + [none]

pub view HotelSheet(assessment: Assessment) {
  var chosen = address.topic

  hotel = assessment.hotel

  <dialog.Sheet
    side={:right}
    class="hotel-sheet"
    aria-label={hotel.name}
    on.close={address.close_hotel()}
  >
    <div class="contents">
      <div class="top">
        <Nameplate assessment={assessment}><h2>{hotel.name}</h2></Nameplate>
        <button class="ghost icon" aria-label="Close" on.click={address.close_hotel()}>
          <Icon name={icons.x}/>
        </button>
      </div>
      <div><Particulars hotel={hotel}/></div>
      <HotelButtons hotel={hotel}/>
      <tabs.Tabs
        id="topics"
        aria-label="Topics"
        items={choices}
        selected={@chosen}
        on.select={@chosen = value}
      >
        view label(choice) {
          if choice is some(topic) {
            <span class="dot" data-tone={assessment.on(topic).standing.name}></span>
            {topic.label}
          } else {
            "All reviews"
          }
        }
      </tabs.Tabs>
      <tabs.Panel id="topics">
        if @chosen is some(topic) {
          <TopicEvidence assessment={assessment} topic={topic} key={topic.name}/>
        } else {
          <Reviews hotel_id={hotel.id}/>
        }
      </tabs.Panel>
    </div>
  </dialog.Sheet>
}

view TopicEvidence(assessment: Assessment, topic: Topic) {
  evidence = assessment.on(topic)

  <div class="evidence">
    <Score evidence={evidence}/>
    <Timeline evidence={evidence} renovation={assessment.hotel.renovation_of(topic)}/>
    <BothSides evidence={evidence}/>
    <Quotes evidence={evidence} side={:neither}/>
  </div>
}

view Reviews(hotel_id: Str) {
  source = trip.read_hotel(hotel_id) else return

  <ul class="reviews">
    for it in source.reviews key it.review.id {
      <li>
        <h4>{quotes.byline(it.review)}</h4>
        for at, reading in it.sentences key at {
          <Sentence review={it.review} reading={reading} about={Topic.all.list()}/>
        }
      </li>
    }
  </ul>
}

// A drawer with all of one hotel's evidence.
import icons { Icon }
import locale
import widgets/dialog
import widgets/tabs
import ../address
import ../collection
import ../rules/collections
import ../rules/evidence { Assessment }
import ../rules/hotels { Review }
import ../rules/topics { Topic }
import ../trip
import ./hotel_card { Nameplate, Particulars }
import ./my_hotels { HotelButtons }
import ./quotes { BothSides, CorrectableSentence, Quotes }
import ./review_form
import ./score { Score }
import ./timeline { Timeline }

// The last tab, which has no topic, shows the reviews in full.
const choices: List<Topic?> = Topic.all.map(topic => some(topic)) + [none]

pub view HotelSheet(assessment: Assessment) {
  var chosen = address.topic

  hotel = assessment.hotel

  <dialog.Sheet
    side={:right}
    class="hotel-sheet"
    aria-label={hotel.name}
    on.close={address.close_hotel()}
  >
    <div class="contents">
      <div class="top">
        <Nameplate assessment={assessment}><h2>{hotel.name}</h2></Nameplate>
        <button class="ghost icon" aria-label="Close" on.click={address.close_hotel()}>
          <Icon name={icons.x}/>
        </button>
      </div>
      <div><Particulars hotel={hotel}/></div>
      <HotelButtons hotel={hotel}/>
      <tabs.Tabs
        id="topics"
        aria-label="Topics"
        items={choices}
        selected={@chosen}
        on.select={@chosen = value}
      >
        view label(choice) {
          if choice is some(topic) {
            <span class="dot" data-tone={assessment.on(topic).standing.name}></span>
            {topic.label}
          } else {
            "All reviews"
          }
        }
      </tabs.Tabs>
      <tabs.Panel id="topics">
        if @chosen is some(topic) {
          <TopicEvidence assessment={assessment} topic={topic} key={topic.name}/>
        } else {
          <Reviews hotel_id={hotel.id}/>
        }
      </tabs.Panel>
    </div>
  </dialog.Sheet>
}

view TopicEvidence(assessment: Assessment, topic: Topic) {
  evidence = assessment.on(topic)

  <div class="evidence">
    <Score evidence={evidence}/>
    <Timeline hotel={assessment.hotel} evidence={evidence}/>
    <BothSides evidence={evidence}/>
    <Quotes evidence={evidence} side={:neither}/>
  </div>
}

view Reviews(hotel_id: Str) {
  source = trip.read_hotel(hotel_id) else return
  number = collections.number_of(hotel_id)

  if source.reviews.is_empty() { <p class="muted">"You haven't pasted any reviews yet."</p> }
  <ul class="reviews">
    for it in source.reviews key it.review.id {
      <li>
        if number is some(hotel) {
          <PastedHeading review={it.review} hotel={hotel}/>
        } else {
          <h4>{quotes.byline(it.review)}</h4>
        }
        for at, reading in it.sentences key at {
          <CorrectableSentence review={it.review} reading={reading} about={Topic.all.list()}/>
        }
      </li>
    }
  </ul>
}

// It gives the day too, since that's part of what a pasted review is known by.
view PastedHeading(review: Review, hotel: Int) {
  byline = "{review.guest}, {locale.date(review.date)}"

  <div class="pasted">
    <h4>{byline}</h4>
    <button
      class="small ghost"
      aria-label="Edit the review by {byline}"
      on.click={review_form.open(review, hotel)}
    >
      <Icon name={icons.pencil}/>
      "Edit"
    </button>
    <button
      class="small ghost"
      aria-label="Delete the review by {byline}"
      on.click={collection.delete_review(review)}
    >
      <Icon name={icons.trash}/>
      "Delete"
    </button>
  </div>
}

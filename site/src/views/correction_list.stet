// The screen that lists the traveler's corrections.
import ../address
import ../correcting
import ../rules/corrections { Correction, Spot }
import ../rules/reader
import ../rules/sentences { Sentence }
import ../rules/stances { Stance }
import ../trip
import ./quotes

pub view CorrectionList() {
  <div class="page-width screen">
    <header>
      <hgroup>
        <h1>"Your corrections"</h1>
        <p>
          "These overrule the reader, whatever the phrase list says. They're saved in this browser."
        </p>
      </hgroup>
    </header>
    if correcting.all.is_empty() {
      <div class="nothing">
        <p>
          "You haven't corrected anything yet. Press “Misread?” beside any sentence that the reader got wrong."
        </p>
        <p>"It has no ear for sarcasm, for one thing."</p>
        <button on.click={address.open_hotel("lantern", :noise)}>"Check The Lantern Inn"</button>
      </div>
    } else {
      <ul tabindex="-1">
        for entry in correcting.all
            key "{entry.0.review_id} {entry.0.topic.name} {entry.0.sentence}" {
          <Row spot={entry.0} stance={entry.1}/>
        }
      </ul>
    }
  </div>
}

view Row(spot: Spot, stance: Stance) {
  live found = reader.read_sentence(sentence_at(spot), trip.index).stance(spot.topic)

  <li>
    <div>
      <q>{spot.sentence}</q>
      <p class="source muted">{source(spot)}</p>
    </div>
    <p class="verdict">
      "{spot.topic.label}: the reader says "
      <span class="badge" data-tone={@found.name}>{@found.label}</span>
      " and you say "
      <span class="badge" data-tone={stance.name}>{stance.label}</span>
    </p>
    <button
      class="small"
      aria-label="Remove the correction on {spot.topic.label}: {spot.sentence}"
      on.click={correcting.correct([Correction { spot, stance: none }])}
    >
      "Remove"
    </button>
  </li>
}

// How a sentence is read depends on what's beside it in its review.
fn sentence_at(spot: Spot) -> Sentence {
  alone = Sentence { text: spot.sentence }
  found = trip.find_review(spot.review_id) else return alone
  sentences.find(found.review.text).first_where(it => it.text == spot.sentence) else alone
}

fn source(spot: Spot) -> Text {
  found = trip.find_review(spot.review_id) else return "This review is no longer listed."
  "{found.hotel_name} · {quotes.byline(found.review)}"
}

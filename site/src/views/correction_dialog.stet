// Where the traveler says what a sentence really means.
import widgets/dialog
import ../correcting
import ../rules/ballots { ReadHotel }
import ../rules/corrections { Correction, Spot }
import ../rules/evidence
import ../rules/highlights
import ../rules/hotels { Review }
import ../rules/reader { Reading }
import ../rules/sentences { Sentence }
import ../rules/shortlist
import ../rules/stances { Stance }
import ../rules/topics { Topic }
import ../trip
import ./quotes { Marked }
import ./score { TopicIcon }
import ./wording

// Its reading isn't kept, since Undo or another tab can change the phrase list while it's open.
data Opened { review: Review, sentence: Sentence }

var opened: Opened? = none

pub fn open(review: Review, sentence: Sentence) { @opened = Opened { review, sentence } }

pub view CorrectionDialog() {
  if @opened is some(opened) {
    <dialog.Dialog class="correction" aria-label="Correct a sentence" on.close={@opened = none}>
      <Form review={opened.review} reading={reader.read_sentence(opened.sentence, trip.index)}/>
    </dialog.Dialog>
  }
}

view Form(review: Review, reading: Reading) {
  var choices = Map<Topic, Stance>()

  live changes = Topic.all.filter_map(topic => change_to(topic))

  // Undo or another tab can take the sentence away while this is open.
  live source = source_of(review, reading.sentence)

  fn current(topic: Topic) -> Stance {
    ballots.quote(review.id, reading, topic, trip.corrections_beside(review.id)).stance
  }

  // Choosing what the reader found takes the correction away.
  fn change_to(topic: Topic) -> Correction? {
    chosen = try @choices.get(topic)
    if chosen == current(topic) { return none }
    spot = Spot { review_id: review.id, sentence: reading.sentence.text, topic }
    Correction { spot, stance: if chosen == reading.stance(topic) { none } else { chosen } }
  }

  fn save() {
    correcting.correct(@changes)
    @opened = none
  }

  <form on.submit={save()}>
    <h2>"What did {review.guest} mean?"</h2>
    <Explanation reading={reading}/>
    <div class="choices">
      for topic in Topic.all {
        <Choice
          topic={topic}
          chosen={@choices.get(topic) else current(topic)}
          on.choose={@choices[topic] = value}
        />
      }
    </div>
    <div class="preview" role="status">
      if @source is some(source) {
        for line in preview(source, review, @changes) { <p>{line}</p> }
      } else if has_same_text(review) {
        <p>"This review's date or guest has changed. Cancel, and press “Misread?” again."</p>
      } else {
        <p>"This sentence has been deleted or replaced, so it can't be corrected."</p>
      }
    </div>
    <footer>
      <button type="button" on.click={@opened = none}>"Cancel"</button>
      <button class="primary" disabled={@changes.is_empty() or @source is none}>"Save"</button>
    </footer>
  </form>
}

// The hotel that has this review, if the review still has its date, its guest and that sentence.
fn source_of(shown: Review, sentence: Sentence) -> ReadHotel? {
  found = try trip.find_review(shown.id)
  is_as_shown = found.review.date == shown.date
    and found.review.guest == shown.guest
    and sentences.find(found.review.text).has(sentence)
  if is_as_shown { trip.read_hotel(found.hotel_id) } else { none }
}

fn has_same_text(shown: Review) -> Bool { trip.find_review(shown.id)?.review.text == shown.text }

pub view Explanation(reading: Reading) {
  live opinions = reading.findings.filter(finding => finding.verdict != :named)

  <div class="explanation">
    <blockquote><Marked reading={reading} about={Topic.all.list()}/></blockquote>
    <ul>
      for at, finding in @opinions key at {
        <li><b>"{finding.topic.label}: "</b>{highlights.explain(reading, finding)}</li>
      }
      if @opinions.is_empty() { <li>"The phrase list finds no opinion of a topic here."</li> }
    </ul>
  </div>
}

view Choice(topic: Topic, chosen: Stance, on.choose: Stance) {
  <div class="choice" role="radiogroup" aria-label={topic.label}>
    <span class="topic"><TopicIcon topic={topic}/>{topic.label}</span>
    for stance in Stance.all {
      <label data-tone={stance.name}>
        <input
          type="radio"
          name="stance-{topic.name}"
          aria-label="{topic.label}: {stance.label}"
          checked={stance == chosen}
          on.change={on.choose(stance)}
        />
        {stance.label}
      </label>
    }
  </div>
}

// Says what saving would do to the hotel.
fn preview(source: ReadHotel, review: Review, changes: [Correction]) -> List<Text> {
  if changes.is_empty() {
    return ["Pick a different meaning to see what it would change."]
  }

  corrected = trip.corrections_beside(review.id)
  var proposed = copy corrected
  proposed.apply(changes)
  before = evidence.assess(source, corrected, trip.standard)
  after = evidence.assess(source, proposed, trip.standard)
  scores = changes.map(
    it => "{it.spot.topic.label} · {wording.summary(after.on(it.spot.topic).tally, trip.standard)}"
  )
  outcome =
    wording.outlook(shortlist.group_of(before, trip.ticked), shortlist.group_of(after, trip.ticked))
  ["{source.hotel.name} would {outcome}."] + scores
}

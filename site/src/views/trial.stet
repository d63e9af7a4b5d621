// A place to write a review, and see how it would be read and how it would vote.
import ../rules/ballots
import ../rules/reader { Reading }
import ../rules/stances { Stance }
import ../rules/topics { Topic }
import ../trip
import ./correction_dialog { Explanation }

const example = "The bed looked lovely but was rock hard. It was never quiet, although we had no problems with the Wi-Fi."

var text: Text = example

pub view Trial() {
  live sentences = reader.read_review(@text, trip.index)

  <section class="trial">
    <div class="writing">
      <h2>"Try to fool the reader"</h2>
      <textarea
        aria-label="A review to try"
        rows="3"
        maxlength="1000"
        value={edit @text}
      ></textarea>
      <p class="votes">
        <span class="muted">"Its votes:"</span>
        for vote in votes(@sentences) key vote.0 {
          <span class="badge" data-tone={vote.1.name}>"{vote.0.label}: {vote.1.label}"</span>
        }
        if votes(@sentences).is_empty() { <span class="badge">"None"</span> }
      </p>
      <p class="muted">
        "Words such as “never”, “but” and “hoped” are built in, so a phrase of praise never counts straight after a “never” in its sentence. Simple rules catch many other negatives, but they lose some true praise, and miss some denials, such as “so much for peace and quiet”."
      </p>
    </div>
    <div class="readings">
      for at, reading in @sentences key at { <Explanation reading={reading}/> }
      if @sentences.is_empty() {
        <p class="muted">"Write a sentence or two, and its reading will show here."</p>
      }
    </div>
  </section>
}

fn votes(sentences: [Reading]) -> List<(Topic, Stance)> {
  Topic.all
    .map(topic => (topic, ballots.trial_vote(sentences, topic)))
    .filter(((_, vote)) => vote != :neutral)
}

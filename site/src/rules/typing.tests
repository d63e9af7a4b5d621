// How a review is typed mustn't change what it says. These tests go from a whole review's text to
// its votes.
import ./ballots
import ./fixtures { starter_index }
import ./reader
import ./topics { Topic }

// Gives the vote on each topic that has one, as in "noise praise, beds complaint".
fn votes(review: Str) -> Text {
  sentences = reader.read_review(review, starter_index)
  Topic.all
    .map(topic => (topic, ballots.trial_vote(sentences, topic)))
    .filter(((_, vote)) => vote != :neutral)
    .map(((topic, vote)) => "{topic.name} {vote.name}")
    .join(", ")
}

test "a word is read though an emoji touches it" {
  for review in ["☹️Never quiet.", "Hated it ☹️never quiet.", "⚠️Not quiet.", "⚠️Noisy room."] {
    expect votes(review) == "noise complaint"
  }

  expect votes("‼️Not clean.") == "cleanliness complaint"
  expect votes("❤️Quiet room.") == "noise praise"
}

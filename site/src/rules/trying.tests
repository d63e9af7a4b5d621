// What the reader's tests share: ways to try a review, and lists of things to put in one.
import unicode
import ./ballots
import ./fixtures { starter_index }
import ./phrases { Index, Meaning, Phrase, PhraseList }
import ./reader
import ./stances { Stance }
import ./starter_phrases
import ./topics { Topic }
import ./words

fn sides_taken(review: Str, index: Index) -> List<(Topic, Stance)> {
  readings = reader.read_review(review, index)
  Topic.all
    .map(topic => (topic, ballots.trial_vote(readings, topic)))
    .filter(((_, vote)) => vote != :neutral)
}

// Gives the vote on each topic that has one, as in "noise praise, beds complaint".
pub fn votes(review: Str, index: Index = starter_index) -> Text {
  sides_taken(review, index).map(((topic, vote)) => "{topic.name} {vote.name}").join(", ")
}

// Whether it votes in favor or both ways on any topic. This knows all of `praises`.
pub fn is_favorable(review: Str) -> Bool {
  sides_taken(review, own_index).any(((_, vote)) => vote.praises())
}

// The topics on which it votes against or both ways.
pub fn complaints(review: Str) -> List<Topic> {
  sides_taken(review, starter_index)
    .filter(((_, vote)) => vote.complains())
    .map(((topic, _)) => topic)
}

pub fn keys(sentence: Str) -> List<Text> { words.split(sentence).map(word => word.key) }

// The starter list, with praise of the traveler's own that has a joining word or a comma in it.
const own_index = Index(PhraseList {
  phrases: starter_phrases.list.phrases + [
    Phrase { text: "peace and calm", meaning: Meaning { topic: :noise, tone: :praise } },
    Phrase { text: "big, soft", meaning: Meaning { topic: :beds, tone: :praise } },
  ],
})

// Praise on every topic, in each form that it takes.
pub const praises: List<Text> = [
  "quiet",
  "comfy",
  "a comfy room",
  "hot water",
  "spotless",
  "spotless sheets",
  "fast Wi-Fi",
  "homemade",
  "homemade jam",
  "a great bed",
  "peace and calm",
  "a big, soft one",
  "without noise",
  "a night without noise",
  "a room with no dust",
]

// Every English word that ends in "n't".
pub const contractions: List<Text> = [
  "ain't", "amn't", "aren't", "can't", "couldn't", "daren't", "didn't", "doesn't", "don't",
  "hadn't", "hasn't", "haven't", "isn't", "mayn't", "mightn't", "mustn't", "needn't", "oughtn't",
  "shan't", "shouldn't", "usedn't", "wasn't", "weren't", "won't", "wouldn't",
]

pub const negatives: List<Text> = [
  ["never", "not", "hardly", "far from", "nobody", "unable", "everything but", "the least"],
  contractions,
  contractions.map(word => word.replace("'", "")),
].flatten()

pub const marks: List<Text> = [", ", "; ", ": ", " - ", " — ", " (", "... "]

// All of ASCII's marks, all of Unicode's general punctuation, and some emoji.
pub const symbols: List<Text> = [(0x21, 0x7f), (0x2010, 0x2060), (0x1f620, 0x1f630)]
  .flat_map(((from, to)) => List.filled_by(to - from, n => from + n))
  .filter_map(code => Char.of(code))
  .filter(c => unicode.is_punctuation_or_symbol(c))
  .map(c => "{c}")

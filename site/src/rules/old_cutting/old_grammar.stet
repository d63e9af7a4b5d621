// What the old cutting used of grammar.stet and shapes.stet, as they were then. Don't mend it.
import ./old_words { Word }

pub type Role = plain | filler | negator | doubt | joining

pub table role_of(key: Str) -> Role {
  "not" or "no" or "never" or "nor" or "neither" or "none" or "nothing" => :negator
  "hardly" or "barely" or "scarcely" or "rarely" or "seldom" or "nowhere" => :negator
  "without" or "zero" or "lack" or "lacks" or "lacked" or "lacking" or "impossible" => :negator
  "anything but" or "far from" or "less than" or "lack of" or "less" => :negator
  "nobody" or "unable" or "everything but" or "the least" => :negator
  "wish" or "wished" or "hope" or "hoped" or "hoping" or "if" or "unless" => :doubt
  "expect" or "expected" or "expecting" or "supposed" or "supposedly" => :doubt
  "promises" or "promised" or "advertised" or "claims" or "says" => :doubt
  "asked" or "wanted" or "should" or "worried" or "feared" or "warned" => :doubt
  "would have" or "would be" or "could have" or "could be" => :doubt
  "," or "and" or "because"                  => :joining
  "but" or "however" or "yet" or "except" or "until" => :joining
  "although" or "though" or "even though" or "despite" => :joining
  "a" or "an" or "the" or "any" or "at" or "all" or "single" or "bit" => :filler
  "too" or "very" or "really" or "much" or "that" or "even" or "remotely" => :filler
  "ever" or "once" or "always" or "still" or "also" => :filler
  "it" or "they" or "is" or "are" or "was" or "were" or "been" => :filler
  "hear" or "heard" or "notice" or "noticed" => :filler
  else                                       => :plain
}

// These say nothing of what's being talked about, and nor do most words that end in "ly".
const small_words: List<Text> = [
  "i", "you", "it", "there", "this", "everything",
  "a", "an", "the", "all", "any", "both", "each", "every",
  "my", "our", "his", "her", "its", "their",
  "am", "is", "are", "was", "were", "has", "have", "had",
  "feels", "felt", "seems", "seemed", "stays", "stayed", "remained",
  "looked", "slept", "got", "found", "enjoyed", "loved", "works", "worked",
  "kept", "came", "gave", "made", "serves", "served",
  "we", "he", "she", "they",
  "i'm", "i've", "we're", "we've", "it's", "they're",
  "there's", "that's", "everything's",
  "room", "rooms", "hotel", "place",
  "do", "does", "did", "will", "would", "can", "could", "might",
  "be", "been", "think", "to", "that", "which", "who", "what",
  "at", "in", "by", "on", "for", "after", "during",
  "so", "very", "too", "quite", "much", "even", "just", "well", "or",
  "ever", "once", "always", "often", "still", "also", "then", "here",
  "most", "otherwise", "overall", "alas", "afraid", "true", "case",
  "one", "single", "bit", "slightest", "way", "chance",
]

const not_adverbs: List<Text> = [
  "family", "friendly", "lovely", "lively", "costly", "smelly", "ugly",
]

fn is_small(key: Str) -> Bool {
  small_words.has(key) or (key.ends_with("ly") and not not_adverbs.has(key))
}

// Whether the first clause denies something without saying what. "Not really" does, but "it is
// never, ever quiet" goes on to say what it denies.
pub fn opens_with_bare_denial(piece: [Word]) -> Bool {
  clause = piece[..piece.find_where(word => role_of(word.key) == :joining) else piece.size]
  at = clause.find_where(word => role_of(word.key) == :negator) else return false
  is_left_hanging = clause[at].key != "no" and at + 1 == clause.size and clause.size < piece.size
  not is_left_hanging and clause.all(word => role_of(word.key) == :negator or is_small(word.key))
}

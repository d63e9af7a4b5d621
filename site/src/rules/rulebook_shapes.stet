// What the claims mean by a statement and by a bare denial. Like the rest of the rulebook, this
// shares no code with the reader.
import ./rulebook { is_joining, is_negative, is_word }
import ./words { Word }

pub const pronouns: List<Text> = ["everything", "i", "it", "there", "this", "you"]

pub const articles: List<Text> = [
  "a", "all", "an", "any", "both", "each", "every", "her", "his", "its", "my", "our", "the",
  "their",
]

pub const verbs: List<Text> = [
  "am", "are", "came", "enjoyed", "feels", "felt", "found", "gave", "got", "had", "has", "have",
  "is", "kept", "looked", "loved", "made", "remained", "seemed", "seems", "served", "serves",
  "slept", "stayed", "stays", "was", "were", "worked", "works",
]

// Each of these makes a statement by itself.
pub const openers: List<Text> = [
  "everything's", "he", "i'm", "i've", "it's", "she", "that's", "there's", "they", "they're", "we",
  "we're", "we've",
]

const venues: List<Text> = ["hotel", "place", "room", "rooms"]

const helpers: List<Text> = [
  "be", "been", "can", "could", "did", "do", "does", "might", "that", "think", "to", "what",
  "which", "who", "will", "would",
]

const settings: List<Text> = ["when", "where", "while"]
pub const prepositions: List<Text> = ["after", "at", "by", "during", "for", "in", "on"]

const paddings: List<Text> = [
  "afraid", "alas", "also", "always", "bit", "case", "chance", "even", "ever", "here", "just",
  "most", "much", "often", "once", "one", "or", "otherwise", "overall", "quite", "single",
  "slightest", "so", "still", "then", "too", "true", "very", "way", "well",
]

const not_adverbs: List<Text> = [
  "costly", "family", "friendly", "lively", "lovely", "smelly", "ugly",
]

pub spec fn is_padding(key: Str) -> Bool {
  opaque

  paddings.has(key) or (key.ends_with("ly") and not not_adverbs.has(key))
}

// A word that says nothing of what's being talked about.
pub spec fn is_small(key: Str) -> Bool {
  opaque

  pronouns.has(key)
    or articles.has(key)
    or verbs.has(key)
    or openers.has(key)
    or venues.has(key)
    or helpers.has(key)
    or prepositions.has(key)
    or is_padding(key)
}

// Any word that isn't listed may be a noun.
pub spec fn is_noun(key: Str) -> Bool {
  opaque

  venues.has(key) or not (is_small(key) or settings.has(key))
}

// A statement opens with a subject and its verb, once its padding is left out.
pub spec fn is_statement(clause: [Word]) -> Bool {
  opaque

  bare = clause.filter(word => not is_padding(word.key))
  any start in 0..bare.size {
    is_subject_start(bare, start) and has_subject_and_verb(bare, start)
  }
}

// The subject comes first, or else after words such as "at night".
pub spec fn is_subject_start(clause: [Word], start: Int) -> Bool {
  0 <= start < clause.size
    and if prepositions.has(clause[0].key) {
      start >= 2
        and begins_anew(clause[start].key)
        and every at in 2..start { not begins_anew(clause[at].key) }
    } else {
      start == 0
    }
}

spec fn begins_anew(key: Str) -> Bool { pronouns.has(key) or articles.has(key) or openers.has(key) }

pub spec fn has_subject_and_verb(clause: [Word], start: Int) -> Bool {
  require 0 <= start < clause.size

  first = clause[start].key
  openers.has(first)
    or ((pronouns.has(first) or articles.has(first) or is_noun(first))
      and any verb in start + 1..clause.size {
        verbs.has(clause[verb].key)
          and every at in start + 1..verb { continues_subject(first, clause[at].key) }
      })
}

// "The room at the back" is one subject, and "thought the room" isn't.
spec fn continues_subject(first: Str, key: Str) -> Bool {
  is_noun(key) or prepositions.has(key) or (articles.has(key) and articles.has(first))
}

// Whether this is punctuation, and the clause after it has a negative and otherwise only small
// words.
pub spec fn is_bare_denial_after(sentence: [Word], mark: Int) -> Bool {
  opaque

  is_word(sentence, mark, ",")
    and (any at in mark + 1..sentence.size {
      is_in_next_clause(sentence, mark, at) and is_negative(sentence, at)
    })
    and (every at in mark + 1..sentence.size {
      if is_in_next_clause(sentence, mark, at) {
        is_negative(sentence, at) or is_small(sentence[at].key)
      }
    })
}

pub spec fn is_in_next_clause(sentence: [Word], mark: Int, at: Int) -> Bool {
  0 <= mark < at < sentence.size
    and every next in mark + 1..=at { not is_joining(sentence[next].key) }
}

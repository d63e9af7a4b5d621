// The rules for negatives, as the claims state them. The reader is proved to agree with these.
//
// The word lists are here a second time on purpose. Nothing in this file may call the reader's
// code, and the reader may only use this file in its claims, or one slip would change both.
import ./phrases { Match }
import ./words { Word }

// Every "n't" word has the key "not".
pub const negatives: List<Text> = [
  "anything but", "barely", "everything but", "far from", "hardly", "impossible", "lack", "lack of",
  "lacked", "lacking", "lacks", "less", "less than", "neither", "never", "no", "nobody", "none",
  "nor", "not", "nothing", "nowhere", "rarely", "scarcely", "seldom", "the least", "unable",
  "without", "zero",
]

pub const doubts: List<Text> = [
  "advertised", "asked", "claims", "could be", "could have", "expect", "expected", "expecting",
  "feared", "hope", "hoped", "hoping", "if", "promised", "promises", "says", "should", "supposed",
  "supposedly", "unless", "wanted", "warned", "wish", "wished", "worried", "would be", "would have",
]

// All punctuation has the key ",".
pub const joints: List<Text> = [",", "and", "because"]
pub const contrasts: List<Text> = ["but", "except", "however", "until", "yet"]
pub const concessions: List<Text> = ["although", "despite", "even though", "though"]

// These may stand between a negative and the complaint that it denies.
pub const fillers: List<Text> = [
  "a", "all", "also", "always", "an", "any", "are", "at", "been", "bit", "even", "ever", "hear",
  "heard", "is", "it", "much", "notice", "noticed", "once", "really", "remotely", "single", "still",
  "that", "the", "they", "too", "very", "was", "were",
]

pub spec fn is_joining(key: Str) -> Bool {
  joints.has(key) or contrasts.has(key) or concessions.has(key)
}

pub spec fn is_negative(sentence: [Word], at: Int) -> Bool {
  0 <= at < sentence.size and negatives.has(sentence[at].key)
}

pub spec fn has_negative(sentence: [Word]) -> Bool {
  any at in 0..sentence.size { is_negative(sentence, at) }
}

pub spec fn is_word(sentence: [Word], at: Int, key: Str) -> Bool {
  0 <= at < sentence.size and sentence[at].key == key
}

// Punctuation or a joining word parts two clauses, but not in "never, ever quiet" or in "not, I
// think, quiet".
pub spec fn is_break(sentence: [Word], at: Int) -> Bool {
  0 <= at < sentence.size
    and is_joining(sentence[at].key)
    and not is_left_hanging(sentence, at - 1)
    and not is_in_aside(sentence, at)
}

// Any negative but "no" is still waiting for what it denies.
pub spec fn is_left_hanging(sentence: [Word], at: Int) -> Bool {
  is_negative(sentence, at) and not is_word(sentence, at, "no")
}

// An aside is up to five words between two marks, the first of them straight after such a negative.
// Its closing mark is in it.
pub spec fn is_in_aside(sentence: [Word], at: Int) -> Bool {
  any opening in 0..at {
    is_word(sentence, opening, ",")
      and is_left_hanging(sentence, opening - 1)
      and (every inside in opening + 1..at { not is_word(sentence, inside, ",") })
      and (any closing in at..=opening + 6 { is_word(sentence, closing, ",") })
  }
}

// A break that's a "but" or an "although".
pub spec fn is_turn(sentence: [Word], at: Int) -> Bool {
  is_break(sentence, at) and not joints.has(sentence[at].key)
}

// Listed praise is only praise if it has no negative in it, and a break parts it from each one
// before it. A listed complaint is only praise if a negative denies it.
pub spec fn reads_as_praise(phrase: Match, sentence: [Word]) -> Bool {
  match phrase.meaning.tone {
    some(:praise) => is_undenied(phrase, sentence)
    some(:complaint) => any at in 0..phrase.start { denies(sentence, at, phrase) }
    none => false
  }
}

pub spec fn is_undenied(praise: Match, sentence: [Word]) -> Bool {
  every at in 0..praise.end {
    if is_negative(sentence, at) {
      any between in at + 1..praise.start { is_break(sentence, between) }
    }
  }
}

// A negative comes before it in its clause, as in "never quiet", or comes after it and goes on to
// nothing else, as in "quiet it was not".
pub spec fn is_denied_outright(praise: Match, sentence: [Word]) -> Bool {
  not is_undenied(praise, sentence) or any at in praise.end..sentence.size {
    is_negative(sentence, at)
      and (every between in praise.end..at { not is_break(sentence, between) })
      and (at + 1 == sentence.size or is_passed_over(sentence, at + 1))
  }
}

// A filler, a joining word or a word in an aside.
pub spec fn is_passed_over(sentence: [Word], at: Int) -> Bool {
  0 <= at < sentence.size
    and (fillers.has(sentence[at].key) or is_joining(sentence[at].key) or is_in_aside(sentence, at))
}

// Whether the word at `at` is a negative that's right beside this complaint.
pub spec fn denies(sentence: [Word], at: Int, complaint: Match) -> Bool {
  is_negative(sentence, at)
    and at < complaint.start < sentence.size
    and not sentence[at].is_wrapped
    and not is_joining(sentence[complaint.start].key)
    and (every next in at + 1..=complaint.start { not sentence[next].is_set_off })
    and (if sentence[at].key is "everything but" | "the least" { at + 1 == complaint.start })
    and ((every between in at + 1..complaint.start { fillers.has(sentence[between].key) })
      or is_set_phrase(sentence, at, complaint.start))
}

// Whether the words `from..to` are "not yet" or "never, ever".
spec fn is_set_phrase(sentence: [Word], from: Int, to: Int) -> Bool {
  (to == from + 2 and is_word(sentence, from, "not") and is_word(sentence, from + 1, "yet"))
    or (to == from + 3
      and is_word(sentence, from, "never")
      and is_word(sentence, from + 1, ",")
      and is_word(sentence, from + 2, "ever"))
}

// Whether "room" is in the same clause as the start of this phrase.
pub spec fn is_about_a_room(phrase: Match, sentence: [Word]) -> Bool {
  any at, word in sentence {
    word.key is "room" | "rooms" | "room's"
      and every between in min(at, phrase.start)..max(at, phrase.start) {
        not is_break(sentence, between)
      }
  }
}

// A sentence with no negative, doubt, "but" or "although" in it.
pub spec fn is_plain(sentence: [Word]) -> Bool {
  every word in sentence {
    not (negatives.has(word.key)
      or doubts.has(word.key)
      or contrasts.has(word.key)
      or concessions.has(word.key))
  }
}

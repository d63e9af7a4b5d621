// words.stet as old_sentences.stet had it. Don't mend it, or old corrections will be misplaced.
import unicode
import ./old_grammar

pub data Word { key: Text, from: Size, to: Size, is_set_off: Bool = false }

const pause = ","

// These pairs mean something that neither word does alone, so each becomes a single word.
const idioms: List<Text> = [
  "anything but", "far from", "less than", "lack of", "nothing but", "not only", "not just",
  "no doubt", "no wonder", "even though", "as promised", "as advertised", "as expected",
  "nothing except", "would have", "would be", "could have", "could be", "everything but",
  "the least",
]

// "Cannot", and each "n't" word as it's written without its apostrophe.
const negative_verbs: List<Text> = [
  "cannot", "aint", "amnt", "arent", "cant", "couldnt", "darent", "didnt", "doesnt", "dont",
  "hadnt", "hasnt", "havent", "isnt", "maynt", "mightnt", "mustnt", "neednt", "oughtnt", "shant",
  "shouldnt", "usednt", "wasnt", "werent", "wont", "wouldnt",
]

// A name follows each of these, unless it's a street's "St." and the next sentence has begun.
const titles: List<Text> = ["dr", "mr", "mrs", "ms", "mt", "st"]
const first_words: List<Text> = ["a", "i", "it", "my", "our", "the", "there", "they", "we"]

const abbreviations: List<Text> = ["approx", "ave", "etc", "hrs", "incl", "min", "mins", "rd", "vs"]

pub fn split(sentence: Str) -> List<Word> {
  var found = List<Word>(), at = 0
  while at < sentence.size {
    rest = sentence[at..]
    mistyped = mistyped_negative(rest)
    written = mistyped else leading_word(rest)
    size = if written.is_empty() { rest.first_chars(1).size } else { written.size }
    if not written.is_empty() {
      gap = sentence[found.last()?.to else 0..at]
      is_set_off = gap != "-" and not unicode.trim(gap).is_empty()
      key = if mistyped is none { key_of(written) } else { "not" }
      add_word(edit found, Word { key, from: at, to: at + size, is_set_off })
    } else if is_idle_stop(found, rest, at) {
      if edit found.last() is some(last) and last.key == "no" { last.key = "number" }
    } else if is_pause(rest) and not is_in_number(sentence, at) {
      found.push(Word { key: pause, from: at, to: at + size })
    }

    at += size
  }

  found
}

// An apostrophe is part of a word only when it's inside it. At either end, it's a quotation mark.
fn leading_word(text: Str) -> Str {
  (run, _) = unicode.split_prefix_where(text, c => unicode.is_word_char(c) or is_inner_mark(c))
  word = unicode.trim_where(run, is_inner_mark)
  if run.starts_with(word) { word } else { "" }
}

// An "n't" word with something else for its apostrophe, as in "wasn;t" or "wasn t".
fn mistyped_negative(text: Str) -> Str? {
  (stem, rest) = unicode.split_prefix_where(text, unicode.is_letter)
  if not (stem.ends_with("n") or stem.ends_with("N")) { return none }

  (gap, after) = unicode.split_prefix_where(rest, c => not unicode.is_word_char(c))
  is_negative = gap.char_count() <= 2
    and leading_word(after) is "t" | "T"
    and negative_verbs.has("{stem.lower_ascii()}t")
  if is_negative { text[..stem.size + gap.size + 1] } else { none }
}

const soft_hyphen = '\u{ad}'

fn is_inner_mark(c: Char) -> Bool { is_apostrophe(c) or c == soft_hyphen }

fn is_apostrophe(c: Char) -> Bool { c is '\'' | '’' | '‘' | '`' | '´' | 'ʼ' | '′' }

fn is_pause(text: Str) -> Bool {
  marks = [",", ";", ":", "(", ")", "—", "–", "\n", "- ", ". ", "! ", "? "]
  marks.any(mark => text.starts_with(mark))
}

// Whether `rest`, which starts at `at`, opens with an abbreviation's stop that ends nothing. A "no"
// that opens its clause is an answer, as in "quiet, no. 3 trains an hour".
fn is_idle_stop(before: [Word], rest: Str, at: Size) -> Bool {
  last = before.last() else return false
  following = rest.strip_prefix(".") else return false
  is_answer =
    last.key == "no" and (last.is_set_off or (before.get(before.size - 2)?.key else pause) == pause)
  last.to == at and not is_answer and runs_into(last.key, following.trim())
}

// The mark in "4:40" or "1,000".
fn is_in_number(sentence: Str, at: Size) -> Bool {
  sentence.bytes.slice(at - 1, at + 2) is some([before, ',' | ':', after])
    and before.is_digit()
    and after.is_digit()
}

// A single letter may be an initial, or the end of "a.m." or "e.g."
pub fn is_abbreviation(key: Str) -> Bool {
  titles.has(key) or abbreviations.has(key) or (key.size == 1 and key[0] is 'a'..='z')
}

// Whether a stop after this word is sure to end nothing, as in "St. Mary's", "No. 5" and "at 3 a.m.
// again".
pub fn runs_into(key: Str, following: Str) -> Bool {
  next = leading_word(following)
  first = next.char_list().first() else return false
  if key == "no" { return first.is_digit() }
  if not unicode.is_upper(first) { return is_abbreviation(key) }
  titles.has(key) and not first_words.has(key_of(next))
}

// A verb that's joined to a negative doesn't hide it, in "wouldn't've" or in "nothing's".
fn key_of(written: Str) -> Text {
  var key = ""
  for c in unicode.lower(written).chars {
    if c != soft_hyphen {
      key.push_char(if is_apostrophe(c) { '\'' } else { c })
    }
  }

  if key.trim_suffix("'ve").ends_with("n't") or negative_verbs.has(key) { return "not" }

  (head, verb) = key.cut('\'')
  if (verb else "s") is not "s" | "d" | "ll" | "re" | "ve" { return key }
  match head {
    "neither" | "nobody" | "none" | "nothing" | "nowhere" => head
    "noone" => "nobody"
    else => key
  }
}

// A negative prefix is joined to its word, so that "non-soundproof" is no more praise than
// "unclean" is.
fn is_one_word(first: Str, second: Str) -> Bool {
  idioms.has("{first} {second}")
    or (first is "non" | "un" and old_grammar.role_of(second) == :plain)
}

fn add_word(edit found: List<Word>, take word: Word) {
  if edit found.last() is some(last) and is_one_word(last.key, word.key) {
    last.key.add(" {word.key}")
    last.to = word.to
    return
  }

  // "Least quiet" only drops its "the", but "at least" and "not least" deny nothing.
  if word.key == "least" and (found.last()?.key else "") is not "at" | "very" | "not" {
    word.key = "the least"
  }

  found.push(word)
}

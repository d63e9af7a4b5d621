// Cuts a sentence into words.
import unicode
import ./characters { is_word_char }
import ./grammar

// A word or a punctuation mark, which covers the bytes `from..to` of its sentence. Words are
// compared by their `key`, which is in lower case, and is "not" for a word such as "wasn't".
//
// A word `is_set_off` if it follows a symbol that isn't sure to end a clause, and so is no word
// itself, such as "…", "/" or an emoji. So is one that follows a negative with a line break in it.
pub data Word { key: Text, from: Size, to: Size, is_set_off: Bool = false }

// Every comma, dash, bracket and the like has this key, since the reader treats them all alike.
pub const pause = ","

// These pairs mean something that neither word does alone, so each becomes a single word.
const idioms: List<Text> = [
  "anything but", "far from", "less than", "lack of", "nothing but", "not only", "not just",
  "no doubt", "no wonder", "even though", "as promised", "as advertised", "as expected",
  "nothing except", "would have", "would be", "could have", "could be", "everything but",
  "the least",
]

// "Cannot", and each "n't" word as it's written without its apostrophe.
const negative_verbs: List<Text> = [
  "cannot", "aint", "amnt", "arent", "cant", "couldnt", "darent", "didnt", "doesnt", "dont",
  "hadnt", "hasnt", "havent", "isnt", "maynt", "mightnt", "mustnt", "neednt", "oughtnt", "shant",
  "shouldnt", "usednt", "wasnt", "werent", "wont", "wouldnt",
]

// A name follows each of these, unless it's a street's "St." and the next sentence has begun.
const titles: List<Text> = ["dr", "mr", "mrs", "ms", "mt", "st"]
const first_words: List<Text> = ["a", "i", "it", "my", "our", "the", "there", "they", "we"]

const abbreviations: List<Text> = ["approx", "ave", "etc", "hrs", "incl", "min", "mins", "rd", "vs"]

pub fn split(sentence: Str) -> List<Word> {
  var found = List<Word>(), at = 0
  while at < sentence.size {
    rest = sentence[at..]
    mistyped = mistyped_negative(rest)
    written = mistyped else leading_word(rest)
    size = if written.is_empty() { rest.first_chars(1).size } else { written.size }
    if not written.is_empty() {
      gap = sentence[found.last()?.to else 0..at]
      is_set_off = (gap != "-" and not characters.trim(gap).is_empty())
        or follows_wrapped_negative(found, sentence)
      key = if mistyped is none { key_of(written) } else { "not" }
      if ends_wrapped_negative(written, found, sentence) { _ = found.pop() }
      word = Word { key, from: at, to: at + size, is_set_off }
      if cut_at_contraction(written, rest[size..]) is some((head, verb)) {
        add_word(edit found, Word { ..word, key: key_of(head), to: at + head.size })
        add_word(edit found, Word { key: verb, from: at + head.size, to: word.to })
      } else {
        add_word(edit found, word)
      }
    } else if is_idle_stop(found, rest, at) {
      if edit found.last() is some(last) and last.key == "no" { last.key = "number" }
    } else if (is_pause(rest) and not is_in_number(sentence, at)) or is_tight_stop(sentence, at) {
      found.push(Word { key: pause, from: at, to: at + size })
    }

    at += size
  }

  found
}

// An apostrophe is part of a word only when it's inside it. At either end, it's a quotation mark.
fn leading_word(text: Str) -> Str {
  (run, rest) = unicode.split_prefix_where(text, c => is_word_char(c) or is_inner_mark(c))
  has_keycap = characters.is_keycap_frame(rest) and run.bytes.last() is some('0'..='9')
  word = unicode.trim_where(if has_keycap { run[..run.size - 1] } else { run }, is_inner_mark)
  if run.starts_with(word) { word } else { "" }
}

// An "n't" word with something else for its apostrophe, as in "wasn;t" or "wasn t".
fn mistyped_negative(text: Str) -> Str? {
  (stem, rest) = unicode.split_prefix_where(text, unicode.is_letter)
  if not (stem.ends_with("n") or stem.ends_with("N")) { return none }

  (gap, after) = unicode.split_prefix_where(rest, c => not is_word_char(c))
  is_negative = gap.char_count() <= 2
    and leading_word(after) is "t" | "T"
    and negative_verbs.has("{stem.lower_ascii()}t")
  if is_negative { text[..stem.size + gap.size + 1] } else { none }
}

// Cuts "could've" into "could" and "have", and the "I'd" of "I'd have" into "I" and "would".
fn cut_at_contraction(written: Str, following: Str) -> (Text, Text)? {
  (head, ending) = unicode.split_prefix_where(written, c => not is_apostrophe(c))
  if ending.is_empty() { return none }

  (_, next) = unicode.split_prefix_where(following, c => not is_word_char(c))
  match key_of(ending) {
    "'ve" if key_of(head) is "could" | "would" | "should" => (head, "have")
    "'d" if key_of(leading_word(next)) == "have" => (head, "would")
    "'d've" => (head, "would have")
    else => none
  }
}

const soft_hyphen = '\u{ad}'

fn is_inner_mark(c: Char) -> Bool { is_apostrophe(c) or c == soft_hyphen }

fn is_apostrophe(c: Char) -> Bool { c is '\'' | '’' | '‘' | '`' | '´' | 'ʼ' | '′' }

fn is_pause(text: Str) -> Bool {
  if text[0] is '-' | '.' | '!' | '?' {
    return characters.first(text[1..]) is some(next) and next != '\n' and characters.is_space(next)
  }

  [",", ";", ":", "(", ")", "—", "–", "\n"].any(mark => text.starts_with(mark))
}

// Whether the byte at `at` is a stop that's read as if a space came after it, since a capital or an
// emoji does.
pub fn is_tight_stop(text: Str, at: Size) -> Bool {
  if text[at] is not '.' | '!' | '?' { return false }

  after = text[at + 1..]
  if characters.starts_with_emoji(after) { return true }
  characters.first(after) is some(next) and unicode.is_upper(next) and not is_in_word(text, at)
}

// The stop in "WASN.T" is, and so is the first in "3 A.M." The one in "block B.I left" isn't.
fn is_in_word(text: Str, stop: Size) -> Bool {
  (_, before) = unicode.split_suffix_where(text[..stop], c => is_letter(c) or is_inner_mark(c))
  if mistyped_negative(text[stop - before.size..]) is not none { return true }

  next = leading_word(text[stop + 1..])
  text[stop] == '.'
    and before.size == 1
    and next.size == 1
    and (next is not "A" | "I" or text.get(stop + 2) == '.')
}

fn is_letter(c: Char) -> Bool { unicode.is_letter(c) and is_word_char(c) }

// Whether `rest`, which starts at `at`, opens with an abbreviation's stop that ends nothing. A "no"
// that opens its clause is an answer, as in "quiet, no. 3 trains an hour".
fn is_idle_stop(before: [Word], rest: Str, at: Size) -> Bool {
  last = before.last() else return false
  following = rest.strip_prefix(".") else return false
  is_answer =
    last.key == "no" and (last.is_set_off or (before.get(before.size - 2)?.key else pause) == pause)
  last.to == at and not is_answer and runs_into(last.key, characters.trim(following))
}

// The mark in "4:40" or "1,000".
fn is_in_number(sentence: Str, at: Size) -> Bool {
  sentence.bytes.slice(at - 1, at + 2) is some([before, ',' | ':', after])
    and before.is_digit()
    and after.is_digit()
}

// A single letter may be an initial, or the end of "a.m." or "e.g."
pub fn is_abbreviation(key: Str) -> Bool {
  titles.has(key) or abbreviations.has(key) or (key.size == 1 and key[0] is 'a'..='z')
}

// Whether a stop after this word is sure to end nothing, as in "St. Mary's", "No. 5" and "at 3 a.m.
// again".
pub fn runs_into(key: Str, following: Str) -> Bool {
  next = leading_word(following)
  first = next.char_list().first() else return false
  if key == "no" { return first.is_digit() }
  if not unicode.is_upper(first) { return is_abbreviation(key) }
  titles.has(key) and not first_words.has(key_of(next))
}

// A verb that's joined to a negative doesn't hide it, in "wouldn't've" or in "nothing's".
fn key_of(written: Str) -> Text {
  var key = ""
  for c in unicode.lower(written).chars {
    if c != soft_hyphen {
      key.push_char(if is_apostrophe(c) { '\'' } else { c })
    }
  }

  bare = key.trim_suffix("'ve")
  if bare.ends_with("n't") or bare.ends_with("'nt") or negative_verbs.has(key) { return "not" }

  (head, verb) = key.cut('\'')
  if (verb else "s") is not "s" | "d" | "ll" | "re" | "ve" { return key }
  match head {
    "neither" | "nobody" | "none" | "nothing" | "nowhere" => head
    "noone" => "nobody"
    else => key
  }
}

// Whether this is the "from" of a "far from" that has a line break in it. A capital, as in
// "Everything" with "But…" below it, starts a line of its own.
fn ends_wrapped_negative(written: Str, before: [Word], sentence: Str) -> Bool {
  [.., first, mark] = before else return false
  sentence[mark.from] == '\n'
    and written is "from" | "but" | "FROM" | "BUT"
    and grammar.role_of("{first.key} {key_of(written)}") == :negator
}

// Such a negative denies praise, but is too doubtful to make a complaint into praise.
fn follows_wrapped_negative(before: [Word], sentence: Str) -> Bool {
  before.last() is some(last) and last.key != pause and sentence[last.from..last.to].has('\n')
}

// A negative prefix is joined to its word, so that "non-soundproof" is no more praise than
// "unclean" is.
fn is_one_word(first: Str, second: Str) -> Bool {
  idioms.has("{first} {second}") or (first is "non" | "un" and grammar.role_of(second) == :plain)
}

fn add_word(edit found: List<Word>, take word: Word) {
  if edit found.last() is some(last) and is_one_word(last.key, word.key) {
    last.key.add(" {word.key}")
    last.to = word.to
    return
  }

  // "Least quiet" only drops its "the", but "at least" and "not least" deny nothing.
  if word.key == "least" and (found.last()?.key else "") is not "at" | "very" | "not" {
    word.key = "the least"
  }

  found.push(word)
}

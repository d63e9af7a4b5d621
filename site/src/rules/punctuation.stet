// Says what each mark does, both between two words and between two sentences.
//
// A stop is a ".", "!" or "?". It does nothing unless a space, a capital or an emoji follows it, so
// "booking.com" has none that counts. Nor does the dot in "St. Mary's" or "No. 5". Any other stop
// is a pause, as a comma is, and the sentence may end there if no small letter follows.
import unicode
import ./characters
import ./spelling
import ./words { Word }

// A name follows each of these, unless it's a street's "St." and the next sentence has begun.
const titles: List<Text> = ["dr", "mr", "mrs", "ms", "mt", "st"]
const first_words: List<Text> = ["a", "i", "it", "my", "our", "the", "there", "they", "we"]

const abbreviations: List<Text> = ["approx", "ave", "etc", "hrs", "incl", "min", "mins", "rd", "vs"]

// What a character that's no part of a word does inside its sentence.
pub type Mark =
  | idle
  | pause
  | number_dot  // It shows that the "No" before it is short for "number".

// `before` is the words that come before the character at `at`.
pub fn mark_at(sentence: Str, at: Size, before: [Word]) -> Mark {
  if sentence[at] == '.' and before.last() is some(last) and last.to == at {
    match dot_after(last.key, characters.trim_spaces(sentence[at + 1..])) {
      some(:number) => if not is_answer(before) { return :number_dot }
      some(:abbreviation) => return :idle
      none => {}
    }
  }

  if is_pause(sentence, at) { :pause } else { :idle }
}

// A "no" that opens its clause is an answer, as in "quiet, no. 3 trains an hour".
fn is_answer(up_to_no: [Word]) -> Bool {
  [.., previous, no] = up_to_no else return true
  no.is_set_off or previous.is_wrapped or previous.key == words.pause
}

fn is_pause(sentence: Str, at: Size) -> Bool {
  rest = sentence[at..]
  match rest[0] {
    '.' | '!' | '?' => starts_with_space(rest[1..]) or is_unspaced_stop(sentence, at)
    '-' => starts_with_space(rest[1..])
    ',' | ':' => not is_in_number(sentence, at)
    ';' | '(' | ')' | '\n' => true
    else => rest.starts_with("—") or rest.starts_with("–")
  }
}

// A line break is left out, since that's a pause by itself.
fn starts_with_space(text: Str) -> Bool {
  characters.first(text) is some(c) and c != '\n' and characters.is_space(c)
}

// The mark in "4:40" or "1,000".
fn is_in_number(sentence: Str, at: Size) -> Bool {
  sentence.bytes.slice(at - 1, at + 2) is some([before, _, after])
    and before.is_digit()
    and after.is_digit()
}

// Whether the byte at `at` is a stop that's read as if a space came after it, since a capital or an
// emoji does.
pub fn is_unspaced_stop(text: Str, at: Size) -> Bool {
  if text[at] is not '.' | '!' | '?' { return false }

  after = text[at + 1..]
  if characters.starts_with_emoji(after) { return true }
  characters.first(after) is some(next) and unicode.is_upper(next) and not is_in_word(text, at)
}

// The stop in "WASN.T" is, and so is the first in "3 A.M." The one in "block B.I left" isn't.
fn is_in_word(text: Str, stop: Size) -> Bool {
  (_, before) =
    unicode.split_suffix_where(text[..stop], c => is_letter(c) or spelling.is_inner_mark(c))
  if spelling.mistyped_negative(text[stop - before.size..]) is not none { return true }

  next = spelling.leading_word(text[stop + 1..])
  text[stop] == '.'
    and before.size == 1
    and next.size == 1
    and (next is not "A" | "I" or text.get(stop + 2) == '.')
}

fn is_letter(c: Char) -> Bool { unicode.is_letter(c) and characters.is_word_char(c) }

// Whether a sentence may end between this text and the `next` word on its line.
pub fn may_end(text: Str, next: Str) -> Bool {
  ends_with_stop(text)
    and not characters.starts_small(next)
    and not (word_before_dot(text) is some(key) and dot_after(key, next) is not none)
}

// Whether this text ends with a stop that's no ellipsis, and no abbreviation's dot.
pub fn ends_firmly(text: Str) -> Bool {
  ends_with_stop(text)
    and not text.ends_with("..")
    and not (word_before_dot(text) is some(key) and is_abbreviation(key))
}

pub fn ends_with_stop(text: Str) -> Bool {
  bare = unicode.trim_where(text, c => c is '"' | '”' | '’' | ')')
  bare.ends_with(".") or bare.ends_with("!") or bare.ends_with("?")
}

// A dot that's sure to end nothing, as in "No. 5", or in "St. Mary's" and "at 3 a.m. again".
type InnerDot = number | abbreviation

fn dot_after(key: Str, following: Str) -> InnerDot? {
  next = spelling.leading_word(following)
  first = try characters.first(next)
  if key == "no" {
    return if first.is_digit() { :number } else { none }
  }

  is_inner = if unicode.is_upper(first) {
    titles.has(key) and not first_words.has(spelling.key_of(next))
  } else {
    is_abbreviation(key)
  }

  if is_inner { :abbreviation } else { none }
}

// A single letter may be an initial, or the end of "a.m." or "e.g."
fn is_abbreviation(key: Str) -> Bool {
  titles.has(key) or abbreviations.has(key) or (key.size == 1 and key[0] is 'a'..='z')
}

// The key of the text's last word, if just a dot comes after it.
fn word_before_dot(text: Str) -> Text? {
  ending = last_two_words(text)
  word = try words.split(ending).last()
  if ending[word.to..] == "." { word.key } else { none }
}

// Reading all of a long text at each of its stops would be slow. It takes two words to see that the
// "t" of "wasn t" is no initial.
fn last_two_words(text: Str) -> Str {
  last_space = text.find_last(' ') else return text
  space_before = text[..last_space].find_last(' ') else return text
  text[space_before..]
}

// Tells which characters are spaces, which are part of a word, and which of an emoji.
import unicode

// Text that's copied from a web page can have spaces with no width in it. These are the
// characters that Stet's `Str.is_blank` takes, since that finds the blank lines between paragraphs,
// and the two have to agree. That leaves out direction marks, which names.stet and form_text.stet
// drop, so inside a review one is read as a symbol.
pub fn is_space(c: Char) -> Bool {
  c.is_space() or c is '\u{200b}'..='\u{200d}' | '\u{2060}' | '\u{feff}'
}

pub fn trim_spaces(text: Str) -> Str { unicode.trim_where(text, is_space) }

pub fn first(text: Str) -> Char? {
  var rest = text
  rest.next_char()
}

pub fn starts_small(text: Str) -> Bool {
  first(text) is some(c) and unicode.is_lower(c) and is_word_char(c)
}

// Unicode counts a few parts of emoji as letters or accents: the letter in "ℹ️", the selector that
// ends it and many others, and the frame of a keycap such as "1️⃣".
pub fn is_word_char(c: Char) -> Bool {
  unicode.is_word_char(c) and c is not '\u{2139}' | '\u{fe0e}' | '\u{fe0f}' | '\u{20e3}'
}

// Whether this text makes a keycap of the digit before it.
pub fn is_keycap_frame(text: Str) -> Bool { text.trim_prefix("\u{fe0f}").starts_with("\u{20e3}") }

// The first and last code point of each run of emoji, in order.
const emoji_ranges: List<Int> = unicode.property_ranges("Emoji") else panic("Unicode has emoji")

// The digits, "#" and "*" are in those ranges, but are only emoji as keycaps.
pub fn starts_with_emoji(text: Str) -> Bool {
  code = Int(first(text) else return false)
  passed = emoji_ranges.partition_point(edge => edge < code)
  (passed % 2 == 1 or emoji_ranges.get(passed) == code)
    and (code >= 128 or is_keycap_frame(text[1..]))
}

// Tells which characters are part of a word, and which of an emoji.
import unicode

// Unicode counts a few parts of emoji as letters or accents: the letter in "ℹ️", the selector that
// ends it and many others, and the frame of a keycap such as "1️⃣".
pub fn is_word_char(c: Char) -> Bool {
  unicode.is_word_char(c) and c is not '\u{2139}' | '\u{fe0e}' | '\u{fe0f}' | '\u{20e3}'
}

// Whether this text makes a keycap of the digit before it.
pub fn is_keycap_frame(text: Str) -> Bool { text.trim_prefix("\u{fe0f}").starts_with("\u{20e3}") }

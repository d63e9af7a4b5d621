// The names of the traveler's hotels, and of their guests.
import unicode

pub const longest = 60

pub type Name = Text where 1 <= it.char_count() <= longest

// Two names are the same if they have the same key, which ignores case and spacing.
pub fn key(name: Str) -> Text {
  unicode.name_key(unicode.split_where(name, is_blank).join(""))
}

pub fn trim(text: Str) -> Str { unicode.trim_where(text, is_blank) }

// Text that's copied from a web page can have invisible spaces and direction marks in it.
fn is_blank(c: Char) -> Bool {
  c.is_space() or c is '\u{200b}'..='\u{200f}' | '\u{2060}' | '\u{feff}'
}

test "case and spacing make no difference to a name, but accents do" {
  same = each("harbor view", " HARBOR \t View ", "HarborView", "\u{200e}Harbor\u{a0}View")
  expect key(same) == key("Harbor View")
  expect key("TOMÁS") == key("Toma\u{301}s") and key("Tomás") != key("Tomas")
}

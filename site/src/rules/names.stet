// The names of the traveler's hotels, and of their guests.
import unicode

pub const longest = 60

pub type Name = Text where 1 <= it.char_count() <= longest

// Two names are the same if they have the same key, which ignores case and spacing.
pub fn key(name: Str) -> Text {
  unicode.name_key(unicode.split_where(name, is_ignored).join(""))
}

// These are the spaces and direction marks that `form_text.trim` takes. They're spelled out here
// since keys are saved, and reviews would no longer load if a name's key changed.
fn is_ignored(c: Char) -> Bool {
  c.is_space() or c is '\u{200b}'..='\u{200f}' | '\u{2060}' | '\u{feff}'
}

test "case and spacing make no difference to a name, but accents do" {
  same = each("harbor view", " HARBOR \t View ", "HarborView", "\u{200e}Harbor\u{a0}View")
  expect key(same) == key("Harbor View")
  expect key("TOMÁS") == key("Toma\u{301}s") and key("Tomás") != key("Tomas")
}

// Text that the traveler types or pastes into a form: names, dates, prices and whole reviews.
import unicode
import ./characters

// Text that's copied from a web page can have direction marks at its ends, as well as spaces, and
// they mustn't spoil a date or a price.
pub fn trim(text: Str) -> Str {
  unicode.trim_where(text, c => characters.is_space(c) or c is '\u{200e}' | '\u{200f}')
}

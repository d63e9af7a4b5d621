// Cuts pasted text into reviews, each of which starts with a line such as "2026-11-03 Maria".
import time { Date }
import ./form_text
import ./names { Name }

pub const longest_text = 4000

pub type ReviewText = Text where 1 <= it.char_count() <= longest_text

pub data Pasted { date: Date, guest: Name, text: ReviewText }

pub type Fault = text_before_date | impossible_date | no_name | long_name | no_text | long_text

// A faulty part stays in its place, since an earlier review may be refused for another reason.
// Lines count from 1.
pub data Part { line: Int, content: Content }
pub type Content = review(Pasted) | faulty(Fault)

pub fn split(paste: Str) -> List<Part> {
  lines = paste.lines()
  starts = List.filled_by(lines.size, at => at).filter(at => begins_with_date(lines[at]))

  var parts = List<Part>()
  before_first = lines[..starts.first() else lines.size]
  if before_first.find_where(line => not form_text.trim(line).is_empty()) is some(at) {
    parts.push(Part { line: at + 1, content: :faulty(:text_before_date) })
  }

  for nth, start in starts {
    end = starts.get(nth + 1) else lines.size
    content = read_review(form_text.trim(lines[start]), lines[start + 1..end].join("\n"))
    parts.push(Part { line: start + 1, content })
  }

  parts
}

const date_size = "2026-11-03".size

// This goes by shape alone, so that February 30 is refused and not taken for text.
fn begins_with_date(line: Str) -> Bool {
  shape = form_text.trim(line).bytes
    .first_items(date_size + 1)
    .map(byte => if byte.is_digit() { u8('0') } else { byte })
  shape.starts_with("0000-00-00") and not shape.starts_with("0000-00-000")
}

fn read_review(heading: Str, body: Str) -> Content {
  date = Date.parse(heading[..date_size]) else return :faulty(:impossible_date)

  name = form_text.trim(heading[date_size..])
  if name.is_empty() { return :faulty(:no_name) }
  guest = Name.of(name) else return :faulty(:long_name)

  written = form_text.trim(body)
  if written.is_empty() { return :faulty(:no_text) }
  text = ReviewText.of(written) else return :faulty(:long_text)

  :review(Pasted { date, guest, text })
}

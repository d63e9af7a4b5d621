// Cuts a review into sentences. No negative reaches past a sentence's end, so where an end is in
// doubt the sentence runs on, and the mark there is read as a comma would be.
import unicode
import ./characters { starts_small }
import ./grammar
import ./punctuation
import ./shapes
import ./words

// A part with a question mark stands alone, so that it silences no complaint beside it. A sentence
// `adjoins_question` if it would otherwise have run into or out of such a part.
pub data Sentence { text: Text, adjoins_question: Bool = false }

pub fn split(review: Str) -> List<Text> { find(review).map(sentence => sentence.text) }

pub fn find(review: Str) -> List<Sentence> {
  var found = List<Sentence>()
  for paragraph in paragraphs(review) {
    pieces = paragraph.map(((_, piece)) => piece)
    for at, (gap, piece) in paragraph {
      if runs_on(pieces[..at], pieces[at..]) and edit found.last() is some(sentence) {
        if sentence.text.has('?') or piece.has('?') {
          sentence.adjoins_question = true
          found.push(Sentence { text: piece, adjoins_question: true })
        } else {
          sentence.text.add(gap + piece)
        }
      } else {
        found.push(Sentence { text: piece })
      }
    }
  }

  found
}

fn paragraphs(review: Str) -> List<List<(Text, Text)>> {
  review.lines().split_where(line => line.is_blank()).map(lines => lines.flat_map(cut_at_stops))
}

// Cuts at each stop that a space and no small letter follow, but not inside "St. Mary's". Each
// piece comes after the gap that was before it, so that a quote can be put together as it was
// typed.
fn cut_at_stops(line: Str) -> List<(Text, Text)> {
  var found = List<(Text, Text)>()
  for (gap, next) in cut_at_spaces(line.words().list().join(" ")) {
    if edit found.last() is some(last) {
      if punctuation.may_end(last.1, next) {
        found.push((gap, next))
      } else {
        last.1.add(gap + next)
      }
    } else {
      found.push(("\n", next))
    }
  }

  found
}

// The gap is empty after a stop that's only read as if a space followed it.
fn cut_at_spaces(line: Str) -> List<(Text, Text)> {
  var found = List<(Text, Text)>(), rest = characters.trim(line)
  while not rest.is_empty() {
    (gap, from_run) = unicode.split_prefix_where(rest, characters.is_space)
    (run, after) = unicode.split_prefix_where(from_run, c => not characters.is_space(c))
    var start = 0
    for end in 1..=run.size {
      if end < run.size and not punctuation.is_unspaced_stop(run, end - 1) { continue }
      found.push((if start == 0 { gap } else { "" }, run[start..end]))
      start = end
    }

    rest = after
  }

  found
}

// Whether the first of the later pieces goes on the sentence that the earlier ones end with.
fn runs_on(earlier: [Text], later: [Text]) -> Bool {
  last = earlier.last() else return false
  if not punctuation.ends_firmly(last) { return true }

  // An emoji at the end of a line goes the way that the next line does.
  next = later.first_where(piece => not is_only_emoji(piece)) else later[0]
  opens_with_bare_denial(next) or is_drawn_out(earlier, next) or is_still_waiting(last, next)
}

fn is_only_emoji(piece: Str) -> Bool {
  characters.starts_with_emoji(piece)
    and not punctuation.ends_with_stop(piece)
    and words.split(piece).is_empty()
}

// "It was never! quiet" is one sentence, and an emoji or a line break before "quiet" leaves it one.
fn is_still_waiting(last: Str, next: Str) -> Bool {
  (starts_small(next) or characters.starts_with_emoji(next))
    and words.split(last).last()?.key == "never"
    and words.split(next).first() is some(word)
    and starts_small(next[word.from..])
}

// "Not really" does, but "it is never, ever quiet" goes on to say what it denies.
fn opens_with_bare_denial(piece: Str) -> Bool {
  joined = words.split(", {piece}")
  shapes.bare_denial_after(joined, 0) is some(at) and grammar.roles(joined).get(at + 1) != :aside
}

// "Never. Ever. Quiet."
fn is_drawn_out(earlier: [Text], next: Str) -> Bool {
  lone_role(next) is not none
    and earlier.last_where(piece => lone_role(piece) != :filler and not is_only_emoji(piece))
      is some(first)
    and lone_role(first) == :negator
}

// The role of a piece's word, if it has just one.
fn lone_role(piece: Str) -> grammar.Role? {
  [word] = words.split(piece) else return none
  grammar.role_of(word.key)
}

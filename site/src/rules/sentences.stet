// Cuts a review into sentences. No negative reaches past a sentence's end, so where an end is in
// doubt the sentence runs on, and the mark there is read as a comma would be.
import unicode
import ./characters { starts_small }
import ./grammar
import ./punctuation
import ./shapes
import ./words

// A part with a question mark stands alone, so that it silences no complaint beside it. A sentence
// `adjoins_question` if it would otherwise have run into or out of such a part.
pub data Sentence { text: Text, adjoins_question: Bool = false }

pub fn split(review: Str) -> List<Text> { find(review).map(sentence => sentence.text) }

// Part of a line, and the gap that was before it, so that a quote can be put together as it was
// typed.
data Piece { gap: Text, text: Text }

pub fn find(review: Str) -> List<Sentence> {
  var found = List<Sentence>()
  for lines in review.lines().split_where(line => line.is_blank()) {
    paragraph = lines.flat_map(cut_at_stops)
    for at, piece in paragraph {
      if runs_on(paragraph[..at], paragraph[at..]) {
        run_on(edit found, piece)
      } else {
        found.push(Sentence { text: piece.text })
      }
    }
  }

  found
}

// Adds the piece to the last sentence, unless a question mark keeps them apart.
fn run_on(edit found: List<Sentence>, piece: Piece) {
  edit last = found[found.size - 1]
  if last.text.has('?') or piece.text.has('?') {
    last.adjoins_question = true
    found.push(Sentence { text: piece.text, adjoins_question: true })
  } else {
    last.text.add(piece.gap + piece.text)
  }
}

// Cuts a line wherever a sentence may end.
fn cut_at_stops(line: Str) -> List<Piece> {
  var found = List<Piece>()
  for next in cut_at_spaces(line.words().list().join(" ")) {
    if found.is_empty() {
      found.push(Piece { gap: "\n", text: next.text })
    } else if edit found.last() is some(last) and not punctuation.may_end(last.text, next.text) {
      last.text.add(next.gap + next.text)
    } else {
      found.push(next)
    }
  }

  found
}

// The gap is empty after a stop that's only read as if a space followed it.
fn cut_at_spaces(line: Str) -> List<Piece> {
  var found = List<Piece>(), rest = characters.trim_spaces(line)
  while not rest.is_empty() {
    (gap, from_run) = unicode.split_prefix_where(rest, characters.is_space)
    (run, after) = unicode.split_prefix_where(from_run, c => not characters.is_space(c))
    var start = 0
    for end in 1..=run.size {
      if end < run.size and not punctuation.is_unspaced_stop(run, end - 1) { continue }
      found.push(Piece { gap: if start == 0 { gap } else { "" }, text: run[start..end] })
      start = end
    }

    rest = after
  }

  found
}

// Whether the first of the later pieces goes on the sentence that the earlier ones end with.
fn runs_on(earlier: [Piece], later: [Piece]) -> Bool {
  last = earlier.last() else return false
  if not punctuation.ends_firmly(last.text) { return true }

  // An emoji at the end of a line goes the way that the next line does.
  next = later.first_where(piece => not is_only_emoji(piece.text)) else later[0]
  opens_with_bare_denial(next.text)
    or is_drawn_out(earlier, next.text)
    or is_still_waiting(last.text, next.text)
}

fn is_only_emoji(text: Str) -> Bool {
  characters.starts_with_emoji(text)
    and not punctuation.ends_with_stop(text)
    and words.split(text).is_empty()
}

// "It was never! quiet" is one sentence, and an emoji or a line break before "quiet" leaves it one.
fn is_still_waiting(last: Str, next: Str) -> Bool {
  (starts_small(next) or characters.starts_with_emoji(next))
    and words.split(last).last()?.key == "never"
    and words.split(next).first() is some(word)
    and starts_small(next[word.from..])
}

// "Not really" does, but "it is never, ever quiet" goes on to say what it denies.
fn opens_with_bare_denial(text: Str) -> Bool {
  joined = words.split(", {text}")
  shapes.bare_denial_after(joined, 0) is some(at) and grammar.roles(joined).get(at + 1) != :aside
}

// "Never. Ever. Quiet."
fn is_drawn_out(earlier: [Piece], next: Str) -> Bool {
  lone_role(next) is not none
    and earlier.last_where(it => lone_role(it.text) != :filler and not is_only_emoji(it.text))
      is some(first)
    and lone_role(first.text) == :negator
}

// The role of a text's word, if it has just one.
fn lone_role(text: Str) -> grammar.Role? {
  [word] = words.split(text) else return none
  grammar.role_of(word.key)
}

// Cuts a review into sentences. No negative reaches past a sentence's end, so where an end is in
// doubt the sentence runs on, and the mark there is read as a comma would be.
import unicode
import ./characters
import ./grammar
import ./shapes
import ./words

// A part with a question mark stands alone, so that it silences no complaint beside it. A sentence
// `adjoins_question` if it would otherwise have run into or out of such a part.
pub data Sentence { text: Text, adjoins_question: Bool = false }

pub fn split(review: Str) -> List<Text> { find(review).map(sentence => sentence.text) }

pub fn find(review: Str) -> List<Sentence> {
  var found = List<Sentence>(), paragraph = List<Text>()
  for line in review.lines() {
    if line.is_blank() { paragraph.clear() }
    for (gap, piece) in cut_at_stops(line) {
      if runs_on(paragraph, piece) and edit found.last() is some(sentence) {
        if sentence.text.has('?') or piece.has('?') {
          sentence.adjoins_question = true
          found.push(Sentence { text: piece, adjoins_question: true })
        } else {
          sentence.text.add(gap + piece)
        }
      } else {
        found.push(Sentence { text: piece })
      }

      paragraph.push(piece)
    }
  }

  found
}

// Cuts at each stop that a space and no small letter follow, but not inside "St. Mary's". Each
// piece comes after the gap that was before it, so that a quote can be put together as it was
// typed.
fn cut_at_stops(line: Str) -> List<(Text, Text)> {
  var found = List<(Text, Text)>()
  for (gap, next) in cut_at_spaces(line.words().list().join(" ")) {
    if edit found.last() is some(last) {
      if ends_with_stop(last.1) and not starts_small(next) and not is_mid_clause(last.1, next) {
        found.push((gap, next))
      } else {
        last.1.add(gap + next)
      }
    } else {
      found.push(("\n", next))
    }
  }

  found
}

// The gap is empty after a stop that's only read as if a space followed it.
fn cut_at_spaces(line: Str) -> List<(Text, Text)> {
  var found = List<(Text, Text)>(), rest = characters.trim(line)
  while not rest.is_empty() {
    (gap, from_run) = unicode.split_prefix_where(rest, characters.is_space)
    (run, after) = unicode.split_prefix_where(from_run, c => not characters.is_space(c))
    var start = 0
    for end in 1..=run.size {
      if end < run.size and not words.is_tight_stop(run, end - 1) { continue }
      found.push((if start == 0 { gap } else { "" }, run[start..end]))
      start = end
    }

    rest = after
  }

  found
}

// Whether the next piece goes on the sentence that the earlier ones end with.
fn runs_on(earlier: [Text], next: Str) -> Bool {
  last = earlier.last() else return false
  not ends_with_stop(last)
    or last.ends_with("..")
    or (key_before_stop(last) is some(key) and words.is_abbreviation(key))
    or opens_with_bare_denial(next)
    or is_drawn_out(earlier, next)
}

// "Not really" does, but "it is never, ever quiet" goes on to say what it denies.
fn opens_with_bare_denial(piece: Str) -> Bool {
  joined = words.split(", {piece}")
  shapes.bare_denial_after(joined, 0) is some(at) and grammar.roles(joined).get(at + 1) != :aside
}

// "Never. Ever. Quiet."
fn is_drawn_out(earlier: [Text], next: Str) -> Bool {
  lone_role(next) is not none
    and earlier.last_where(piece => lone_role(piece) != :filler) is some(first)
    and lone_role(first) == :negator
}

// The role of a piece's word, if it has just one.
fn lone_role(piece: Str) -> grammar.Role? {
  [word] = words.split(piece) else return none
  grammar.role_of(word.key)
}

fn is_mid_clause(piece: Str, next: Str) -> Bool {
  key_before_stop(piece) is some(key) and words.runs_into(key, next)
}

fn key_before_stop(piece: Str) -> Text? {
  word = try words.split(piece).last()
  if piece[word.to..] == "." { word.key } else { none }
}

fn ends_with_stop(text: Str) -> Bool {
  bare = unicode.trim_where(text, c => c is '"' | '”' | '’' | ')')
  bare.ends_with(".") or bare.ends_with("!") or bare.ends_with("?")
}

fn starts_small(text: Str) -> Bool {
  characters.first(text) is some(c) and unicode.is_lower(c) and characters.is_word_char(c)
}

// Cuts a review into sentences. No negative reaches past a sentence's end, so where an end is in
// doubt the sentence runs on, and the mark there is read as a comma would be.
import unicode
import ./grammar
import ./shapes
import ./words

// A part with a question mark stands alone, so that it silences no complaint beside it. A sentence
// `adjoins_question` if it would otherwise have run into or out of such a part.
pub data Sentence { text: Text, adjoins_question: Bool = false }

pub fn split(review: Str) -> List<Text> { find(review).map(sentence => sentence.text) }

pub fn find(review: Str) -> List<Sentence> {
  var found = List<Sentence>(), paragraph = List<Text>()
  for line in review.lines() {
    if line.is_blank() { paragraph.clear() }
    for at, piece in cut_at_stops(line) {
      if runs_on(paragraph, piece) and edit found.last() is some(sentence) {
        if sentence.text.has('?') or piece.has('?') {
          sentence.adjoins_question = true
          found.push(Sentence { text: piece, adjoins_question: true })
        } else {
          sentence.text.add(if at == 0 { "\n{piece}" } else { " {piece}" })
        }
      } else {
        found.push(Sentence { text: piece })
      }

      paragraph.push(piece)
    }
  }

  found
}

// Cuts at each stop that a space and no small letter follow, but not inside "St. Mary's".
fn cut_at_stops(line: Str) -> List<Text> {
  var found = List<Text>(), piece = ""
  for next in line.words() {
    if ends_with_stop(piece) and not starts_small(next) and not is_mid_clause(piece, next) {
      found.push(replace(edit piece, ""))
    }

    piece.add(if piece.is_empty() { "{next}" } else { " {next}" })
  }

  if not piece.is_empty() { found.push(piece) }
  found
}

// Whether the next piece goes on the sentence that the earlier ones end with.
fn runs_on(earlier: [Text], next: Str) -> Bool {
  last = earlier.last() else return false
  not ends_with_stop(last)
    or last.ends_with("..")
    or (key_before_stop(last) is some(key) and words.is_abbreviation(key))
    or opens_with_bare_denial(next)
    or is_drawn_out(earlier, next)
}

// "Not really" does, but "it is never, ever quiet" goes on to say what it denies.
fn opens_with_bare_denial(piece: Str) -> Bool {
  joined = words.split(", {piece}")
  shapes.bare_denial_after(joined, 0) is some(at) and grammar.roles(joined).get(at + 1) != :aside
}

// "Never. Ever. Quiet."
fn is_drawn_out(earlier: [Text], next: Str) -> Bool {
  lone_role(next) is not none
    and earlier.last_where(piece => lone_role(piece) != :filler) is some(first)
    and lone_role(first) == :negator
}

// The role of a piece's word, if it has just one.
fn lone_role(piece: Str) -> grammar.Role? {
  [word] = words.split(piece) else return none
  grammar.role_of(word.key)
}

fn is_mid_clause(piece: Str, next: Str) -> Bool {
  key_before_stop(piece) is some(key) and words.runs_into(key, next)
}

fn key_before_stop(piece: Str) -> Text? {
  word = try words.split(piece).last()
  if piece[word.to..] == "." { word.key } else { none }
}

fn ends_with_stop(text: Str) -> Bool {
  bare = unicode.trim_where(text, c => c is '"' | '”' | '’' | ')')
  bare.ends_with(".") or bare.ends_with("!") or bare.ends_with("?")
}

fn starts_small(text: Str) -> Bool { text.char_list().first() is some(c) and unicode.is_lower(c) }

// How reviews were cut when a sentence only ended before a plain space. It's kept to find what the
// corrections of that time were about, so don't mend it. package.stet keeps this folder from
// importing the rest of the program, so no change to today's cutting can reach it.
pub module

import unicode
import ./old_grammar
import ./old_words

pub fn split(review: Str) -> List<Text> {
  var found = List<Text>(), paragraph = List<Text>()
  for line in review.lines() {
    if line.is_blank() { paragraph.clear() }
    for at, piece in cut_at_stops(line) {
      if runs_on(paragraph, piece) and edit found.last() is some(sentence) {
        sentence.add(if at == 0 { "\n{piece}" } else { " {piece}" })
      } else {
        found.push(piece)
      }

      paragraph.push(piece)
    }
  }

  found
}

// Cuts at each stop that a space and no small letter follow, but not inside "St. Mary's".
fn cut_at_stops(line: Str) -> List<Text> {
  var found = List<Text>(), piece = ""
  for next in line.words() {
    if ends_with_stop(piece) and not starts_small(next) and not is_mid_clause(piece, next) {
      found.push(replace(edit piece, ""))
    }

    piece.add(if piece.is_empty() { "{next}" } else { " {next}" })
  }

  if not piece.is_empty() { found.push(piece) }
  found
}

// Whether the next piece goes on the sentence that the earlier ones end with. A question stands
// alone, since nothing in it counts.
fn runs_on(earlier: [Text], next: Str) -> Bool {
  last = earlier.last() else return false
  if last.has('?') or next.has('?') { return false }

  not ends_with_stop(last)
    or last.ends_with("..")
    or (key_before_stop(last) is some(key) and old_words.is_abbreviation(key))
    or old_grammar.opens_with_bare_denial(old_words.split(next))
    or is_drawn_out(earlier, next)
}

// "Never. Ever. Quiet."
fn is_drawn_out(earlier: [Text], next: Str) -> Bool {
  lone_role(next) is not none
    and earlier.last_where(piece => lone_role(piece) != :filler) is some(first)
    and lone_role(first) == :negator
}

// The role of a piece's word, if it has just one.
fn lone_role(piece: Str) -> old_grammar.Role? {
  [word] = old_words.split(piece) else return none
  old_grammar.role_of(word.key)
}

fn is_mid_clause(piece: Str, next: Str) -> Bool {
  key_before_stop(piece) is some(key) and old_words.runs_into(key, next)
}

fn key_before_stop(piece: Str) -> Text? {
  word = try old_words.split(piece).last()
  if piece[word.to..] == "." { word.key } else { none }
}

fn ends_with_stop(text: Str) -> Bool {
  bare = unicode.trim_where(text, c => c is '"' | '”' | '’' | ')')
  bare.ends_with(".") or bare.ends_with("!") or bare.ends_with("?")
}

fn starts_small(text: Str) -> Bool { text.char_list().first() is some(c) and unicode.is_lower(c) }

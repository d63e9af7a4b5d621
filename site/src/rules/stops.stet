// Finds the negative, the wish or the question that stops praise from counting. Nobody can always
// tell what those apply to, so these rules would rather lose true praise than count false praise.
import ./grammar
import ./negation { Context }
import ./phrases { Match }
import ./rulebook
import ./rulebook_stops
import ./sentences { Sentence }
import ./shapes

// Why a phrase that reads as praise doesn't count.
pub type Obstacle =
  | negative(at: Size)  // That's the negator's position among the words.
  | wish
  | adjoining_question

// If there are several, the traveler is told of the first in that order.
pub fn obstacle_to(praise: Match, sentence: Sentence, context: Context) -> Obstacle? {
  require praise.end <= context.roles.size
  claim (result is none)
    == (rulebook_stops.is_clear(praise, context.words, context.matches)
      and not rulebook_stops.is_wished_for(praise, context.words, context.matches)
      and not sentence.adjoins_question)
  claim if result is some(:negative(at)) { rulebook.is_negative(context.words, at) }

  if stopping_negator(praise, context) is some(at) { return :negative(at) }
  if is_wished_for(praise, context) { return :wish }
  if sentence.adjoins_question { :adjoining_question } else { none }
}

// The position of a negator that stops this phrase.
fn stopping_negator(phrase: Match, context: Context) -> Size? {
  require phrase.end <= context.roles.size
  claim (result is none) == rulebook_stops.is_clear(phrase, context.words, context.matches)
  claim if result is some(at) { rulebook.is_negative(context.words, at) }

  if later_in_clause(phrase, context) is some(at) { return at }
  if not is_reached_from_afar(phrase, context) { return none }
  if in_bare_denial(phrase, context) is some(at) { return at }
  earlier_in_sentence(phrase, context)
}

// "The hot water never came."
fn later_in_clause(phrase: Match, context: Context) -> Size? {
  claim (result is none)
    == rulebook_stops.is_clear_in_clause(phrase, context.words, context.matches)
  claim if result is some(at) { rulebook.is_negative(context.words, at) }

  for at in phrase.end..context.roles.size {
    if ends_clause(at, context) { return none }
    if context.roles[at] == :negator and not is_harmless(at, phrase, context) { return at }
  }

  none
}

// "A quiet room would have been nice."
fn is_wished_for(phrase: Match, context: Context) -> Bool {
  require phrase.end <= context.roles.size
  claim result == rulebook_stops.is_wished_for(phrase, context.words, context.matches)

  rest = context.words[phrase.end..]
  gap = rest.find_where(word => word.key is "would be" | "would have") else return false
  for at in phrase.end..phrase.end + gap {
    if ends_clause(at, context) { return false }
  }

  true
}

// "Quiet, it was not."
fn in_bare_denial(phrase: Match, context: Context) -> Size? {
  claim (result is none) == rulebook_stops.is_clear_after(phrase, context.words)
  claim if result is some(at) { rulebook.is_negative(context.words, at) }

  for mark in phrase.end..context.words.size {
    if shapes.bare_denial_after(context.words, mark) is some(at) { return at }
  }

  none
}

// "It was never once, day or night, quiet."
fn earlier_in_sentence(phrase: Match, context: Context) -> Size? {
  require phrase.end <= context.roles.size
  claim (result is none) == rulebook_stops.is_clear_before(phrase, context.words, context.matches)
  claim if result is some(at) { rulebook.is_negative(context.words, at) }

  for at in reverse 0..phrase.start {
    if is_turn(at, phrase, context) { return none }
    if context.roles[at] == :negator and not negation.denies_complaint(at, context) {
      is_outside = statement_start(phrase, context) is some(start) and at < start
      return if is_outside { none } else { at }
    }
  }

  none
}

// Whether this is a "but" or the like. "Despite" only covers its own clause, so it's no more than
// an aside in "never once, despite the brochure, quiet".
fn is_turn(at: Size, phrase: Match, context: Context) -> Bool {
  claim result == rulebook_stops.shields(context.words, at, phrase)

  context.roles[at] is :contrast | :concession
    and (context.words[at].key != "despite"
      or grammar.clause_around(context.roles, phrase.start).start == at + 1)
}

fn ends_clause(at: Size, context: Context) -> Bool {
  claim result == rulebook_stops.ends_clause(context.words, at, context.matches)

  if not context.roles[at].is_break() { return false }

  // The "and" in "a quiet bed and breakfast it was not" is inside a listed phrase.
  if context.matches.any(it => it.start < at < it.end - 1) { return false }

  // The one in "quiet and clean are not words I'd use" only joins two phrases of praise, but the
  // one in "the bed was comfy and hot water never came" ends a statement.
  joins_praise = context.words[at].key == "and"
    and context.matches.any(it => it.end == at and it.meaning.tone == :praise)
    and context.matches.any(it => it.start == at + 1 and it.meaning.tone == :praise)
  not joins_praise
    or shapes.is_statement(context.words[grammar.clause_around(context.roles, at).start..at])
}

// The second negator in "neither noisy nor dirty" only carries on what the first began.
fn is_harmless(at: Size, phrase: Match, context: Context) -> Bool {
  is_addition(at, context)
    or (phrase.meaning.tone == :complaint and negation.denies_complaint(at, context))
}

const degrees: List<Text> = ["almost", "nearly", "virtually", "practically", "absolutely"]

// "Without a view", "with no view" and "with almost no view" only add something.
fn is_addition(at: Size, context: Context) -> Bool {
  claim result == rulebook_stops.is_addition(context.words, at)

  context.words[at].key == "without"
    or context.words[..at].last_where(word => not degrees.has(word.key))?.key == "with"
}

// A negator in another clause can deny "quiet" or "without noise". It only echoes "no noise", as in
// "no view, no noise" and "no noise, none at all".
fn is_reached_from_afar(phrase: Match, context: Context) -> Bool {
  claim result == rulebook_stops.is_reached_from_afar(phrase, context.words)

  phrase.meaning.tone != :complaint
    or (negation.denier_of(phrase, context) is some(at) and is_addition(at, context))
}

// Where the statement that has this phrase in it starts, if there is one. Its verb may come just
// after the phrase, as in "the hot water was endless".
fn statement_start(phrase: Match, context: Context) -> Size? {
  require phrase.end <= context.words.size
  spec expected = rulebook_stops.statement_start(
    context.words,
    phrase.start,
    min(phrase.end + 1, context.words.size),
    context.matches,
  )
  claim (result else 0) == expected

  var start = grammar.clause_around(context.roles, phrase.start).start
  var end = min(phrase.end + 1, context.words.size)
  while not shapes.is_statement(context.words[start..end]) {
    invariant start <= end <= context.words.size
      and rulebook_stops.clause_start(context.words, start) == start
    invariant rulebook_stops.statement_start(context.words, start, end, context.matches) == expected

    if start == 0 or not continues_list(start - 1, context) { return none }
    end = start - 1
    start = grammar.clause_around(context.roles, end).start
  }

  start
}

// Both breaks in "the room is clean, quiet and cheap" do. The last in "it wasn't once, I am sorry
// to say, quiet" doesn't.
fn continues_list(at: Size, context: Context) -> Bool {
  context.words[at].key == "and"
    or context.matches.any(it => it.end == at and it.meaning.tone == :praise)
}

// Decides what a phrase amounts to, given the negators and doubts around it.
//
// The two tones aren't treated alike, since false praise costs a traveler more than lost praise.
// A negator spoils praise from anywhere earlier in its clause, but it only turns a complaint into
// praise from right beside it. What comes out as praise here still has to get past stops.stet.
import ./grammar { Clause, Role }
import ./phrases { Index, Match, Tone }
import ./rulebook
import ./rulebook_stops
import ./words { Word }

pub table Verdict  | tone: Tone? | explanation: Str {
  praise           | :praise     | "is praise"
  complaint        | :complaint  | "is a complaint"
  denied_praise    | :complaint  | "denies the praise, so it's a complaint"
  denied_complaint | :praise     | "denies the complaint, so it's praise"
  missing          | :complaint  | "says it was missing, so it's a complaint"
  doubted_or_asked | none        | "was only hoped, feared or asked, so it doesn't count"
  unclear          | none        | "is near a negative that may apply to it, so it doesn't count"
  named            | none        | "names the topic"
}

// What's found in a sentence's text, which each of its phrases is judged by.
pub type Context {
  pub readonly words: List<Word>,
  pub readonly roles: List<Role>,
  pub readonly matches: List<Match>,
  pub readonly is_question: Bool,
}
  claim @roles == grammar.roles(@words) and @roles.size == @words.size
  claim every at, role in @roles { grammar.is_by_the_book(role, @words, at) }
  claim every phrase in @matches { phrase.end <= @words.size }

pub fn Context.new(text: Str, index: Index) -> Context {
  claim result.words == words.split(text) and result.matches == index.search(result.words)
  claim result.is_question == text.has('?')

  sentence = words.split(text)
  Context {
    words: sentence,
    roles: grammar.roles(sentence),
    matches: index.search(sentence),
    is_question: text.has('?'),
  }
}

pub fn judge_praise(context: Context, phrase: Match) -> Verdict {
  require phrase.end <= context.roles.size

  // It's only praise if a clause ends between it and each negator that came before.
  claim if result.tone == :praise { rulebook.is_undenied(phrase, context.words) }

  claim if result.tone == :complaint { rulebook.is_denied_outright(phrase, context.words) }
  claim if result == :unclear { rulebook.has_negative(context.words) }

  // In a statement with nothing to qualify it, praise does count.
  claim if not context.is_question and not context.roles.any(is_qualifier) { result == :praise }

  clause = grammar.clause_around(context.roles, phrase.start)
  if context.is_question or context.roles[clause.start..phrase.start].has(:doubt) {
    return :doubted_or_asked
  }

  // A doubt inside the phrase is part of the praise, as in "better than expected". A negator isn't.
  lead = context.roles[clause.start..phrase.end]
  if lead.has(:negator) or is_denied_afterward(context.roles, phrase, clause) {
    return :denied_praise
  }

  if ends_doubted_list(context, phrase) { return :doubted_or_asked }
  if is_taken_back(context, clause) { :unclear } else { :praise }
}

pub fn judge_complaint(context: Context, phrase: Match) -> Verdict {
  require phrase.end <= context.roles.size

  // It takes a negator right beside it to make a complaint into praise.
  claim if result.tone == :praise {
    any at in 0..phrase.start { rulebook.denies(context.words, at, phrase) }
  }

  claim if result == :unclear { rulebook.has_negative(context.words) }
  claim if not context.is_question and not context.roles.any(is_qualifier) { result == :complaint }

  roles = List.filled_by(context.roles.size, at => role_toward(phrase, at, context))
  clause = grammar.clause_around(roles, phrase.start)
  lead = roles[clause.start..phrase.start]
  if context.is_question or lead.has(:doubt) { return :doubted_or_asked }
  if is_denied_afterward(roles, phrase, clause) { return :unclear }
  if not lead.has(:negator) { return :complaint }

  // Even a spent negator casts doubt on a second, as in "sleep was impossible, no earplugs helped".
  negators = context.roles[clause.start..phrase.end].count(role => role == :negator)
  if denier_of(phrase, context) is not none and negators == 1 {
    :denied_complaint
  } else {
    :unclear
  }
}

// Whether the negator at `at` is spent on a complaint, as it is in "no noise".
pub fn denies_complaint(at: Size, context: Context) -> Bool {
  claim result == rulebook_stops.denies_complaint(context.words, at, context.matches)

  next = context.matches.first_where(it => it.start > at) else return false
  next.meaning.tone == :complaint and denier_of(next, context) == at
}

// Finds the negator that's right beside a complaint. "Didn't hear any noise" has one, and "didn't
// block the noise" hasn't. A negator with a line break in it is too doubtful to count.
pub fn denier_of(complaint: Match, context: Context) -> Size? {
  claim every at: Size {
    (result == at) == rulebook.denies(context.words, at, complaint)
  }

  at = try context.roles[..complaint.start].find_last(:negator)
  lead = context.words[at..complaint.start]
  is_beside = role_toward(complaint, at, context) == :negator
    and not context.words[at].is_wrapped
    and not grammar.role_of(context.words[complaint.start].key).is_break()
    and not context.words[at + 1..complaint.start + 1].any(word => word.is_set_off)
    and (lead[1..].all(word => grammar.role_of(word.key) == :filler) or is_set_phrase(lead))
  if is_beside { at } else { none }
}

// Only these two deny a complaint across a mark or a joining word. Any other may start a new
// thought, as in "sleep was impossible, thin walls, loud neighbors".
fn is_set_phrase(lead: [Word]) -> Bool {
  match lead {
    [first, second] => first.key == "not" and second.key == "yet"
    [first, mark, last] => first.key == "never" and mark.key == words.pause and last.key == "ever"
    else => false
  }
}

// Two negators only bear on a complaint that comes straight after them. "We loved everything but
// the noise" and "it was, to say the least, noisy" are complaints still.
fn role_toward(complaint: Match, at: Size, context: Context) -> Role {
  is_narrow = context.words[at].key is "everything but" | "the least"
  is_spent = (is_narrow and at + 1 != complaint.start)
    or (at < complaint.start and ends_its_thought(at, context.words))
  if is_spent { :plain } else { context.roles[at] }
}

// The negator does in "sleep was impossible, thin walls". It's still waiting for what it denies in
// "not, however, noisy" and in "nobody, luckily, was noisy".
fn ends_its_thought(at: Size, sentence: [Word]) -> Bool {
  at > 0
    and sentence[at].key is "impossible" | "nobody" | "none" | "nothing" | "unable" | "zero"
    and sentence.get(at + 1) is some(next)
    and (next.is_set_off or grammar.role_of(next.key).is_break())
}

fn is_qualifier(role: Role) -> Bool { role is :negator | :doubt }

// "Quiet it was not."
fn is_denied_afterward(roles: [Role], phrase: Match, clause: Clause) -> Bool {
  rest = roles[min(phrase.end, clause.end)..clause.end]
  before_aside = rest[..rest.find(:aside) else rest.size]
  before_aside.last_where(role => role != :filler) == :negator
}

const longest_list_item = 2

// "We hoped for a calm, quiet room". A doubt that was spent on a complaint, as in "we feared noise,
// comfy beds", doesn't carry on.
fn ends_doubted_list(context: Context, phrase: Match) -> Bool {
  claim if result { context.roles.any(is_qualifier) }

  var start = phrase.start
  if start > 0 and context.roles[start - 1] == :filler { start -= 1 }
  while start > 0 and context.roles[start - 1] == :joint {
    item = grammar.clause_around(context.roles, start - 1)
    if context.roles[item.start..item.end].has(:doubt) {
      return not context.matches.any(it => it.end == item.end and it.meaning.tone == :complaint)
    }

    if item.end - item.start > longest_list_item { return false }
    start = item.start
  }

  false
}

// "Quiet, but not at night" and "Quiet, not!" The next clause denies something without saying what.
fn is_taken_back(context: Context, clause: Clause) -> Bool {
  claim if result { context.roles.has(:negator) }

  var turn = clause.end
  while context.roles.get(turn) == :joint { turn += 1 }
  if turn == context.roles.size - 1 and context.roles[turn] == :negator { return true }
  if context.roles.get(turn) != :contrast { return false }

  next = grammar.clause_around(context.roles, turn + 1)
  context.roles[next.start..next.end].has(:negator)
    and not context.matches.any(it => next.start <= it.start < next.end)
}

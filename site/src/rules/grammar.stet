// The small words that shape a sentence. They're fixed, so no edit to the phrase list can make the
// reader overlook a "never".
import ./rulebook
import ./words { Word }

pub type Role =
  | plain
  | filler  // It changes nothing, as "at all" doesn't in "not at all noisy".
  | negator
  | doubt       // What follows was hoped for or feared, and may not have happened.
  | joint       // It starts a new clause of the same standing, as "and" does.
  | contrast    // It starts a clause that outweighs the ones before, as "but" does.
  | concession  // It starts a clause that the others outweigh, as "although" does.
  | aside       // It would have ended the clause, but comes straight after a negator.

pub table role_of(key: Str) -> Role {
  "not" or "no" or "never" or "nor" or "neither" or "none" or "nothing" => :negator
  "hardly" or "barely" or "scarcely" or "rarely" or "seldom" or "nowhere" => :negator
  "without" or "zero" or "lack" or "lacks" or "lacked" or "lacking" or "impossible" => :negator
  "anything but" or "far from" or "less than" or "lack of" or "less" => :negator
  "nobody" or "unable" or "everything but" or "the least" => :negator
  "wish" or "wished" or "hope" or "hoped" or "hoping" or "if" or "unless" => :doubt
  "expect" or "expected" or "expecting" or "supposed" or "supposedly" => :doubt
  "promises" or "promised" or "advertised" or "claims" or "says" => :doubt
  "asked" or "wanted" or "should" or "worried" or "feared" or "warned" => :doubt
  "would have" or "would be" or "could have" or "could be" => :doubt
  "," or "and" or "because"                  => :joint
  "but" or "however" or "yet" or "except" or "until" => :contrast
  "although" or "though" or "even though" or "despite" => :concession
  "a" or "an" or "the" or "any" or "at" or "all" or "single" or "bit" => :filler
  "too" or "very" or "really" or "much" or "that" or "even" or "remotely" => :filler
  "ever" or "once" or "always" or "still" or "also" => :filler
  "it" or "they" or "is" or "are" or "was" or "were" or "been" => :filler
  "hear" or "heard" or "notice" or "noticed" => :filler
  else                                       => :plain
}

claim role_of("never") == :negator and role_of("not") == :negator and role_of("no") == :negator
claim role_of("nobody") == :negator and role_of("unable") == :negator
claim role_of("everything but") == :negator and role_of("the least") == :negator

// The table has the rulebook's words, and no others.
pub proof fn role_is_by_the_book(key: Str) {
  claim (role_of(key) == :negator) == rulebook.negatives.has(key)
  claim (role_of(key) == :doubt) == rulebook.doubts.has(key)
  claim (role_of(key) == :joint) == rulebook.joints.has(key)
  claim (role_of(key) == :contrast) == rulebook.contrasts.has(key)
  claim (role_of(key) == :concession) == rulebook.concessions.has(key)
  claim (role_of(key) == :filler) == rulebook.fillers.has(key)
  claim role_of(key) != :aside
}

pub fn Role.is_break(self) -> Bool { self is :joint | :contrast | :concession }

// The role of each word where it stands.
pub fn roles(sentence: [Word]) -> List<Role> {
  claim result.size == sentence.size
  claim every at, word in sentence { (result[at] == :negator) == (role_of(word.key) == :negator) }
  claim every at, word in sentence {
    if result[at].is_break() { role_of(word.key).is_break() }
  }

  claim every at, role in result { is_by_the_book(role, sentence, at) }

  List.filled_by(sentence.size, at => role_at(sentence, at))
}

pub spec fn is_by_the_book(role: Role, sentence: [Word], at: Int) -> Bool {
  (role == :negator) == rulebook.is_negative(sentence, at)
    and role.is_break() == rulebook.is_break(sentence, at)
    and (role is :contrast | :concession) == rulebook.is_turn(sentence, at)
    and (if role is :filler | :aside { rulebook.is_passed_over(sentence, at) })
    and (if role == :doubt {
      0 <= at < sentence.size and rulebook.doubts.has(sentence[at].key)
    })
}

// Punctuation mustn't cut a negator off from its target, as it would in "never, ever quiet" or in
// "not, as promised, quiet".
fn role_at(sentence: [Word], at: Size) -> Role {
  require at < sentence.size
  claim is_by_the_book(result, sentence, at)

  proof role_is_by_the_book(sentence[at].key)
  role = role_of(sentence[at].key)
  if role == :negator { return role }
  if role.is_break() and follows_negator(sentence, at) { return :aside }
  if is_in_aside(sentence, at) { :filler } else { role }
}

// A "no" before a comma is an answer, as in "No, it was quiet".
fn follows_negator(sentence: [Word], at: Size) -> Bool {
  claim result == rulebook.is_left_hanging(sentence, at - 1)

  at > 0 and role_of(sentence[at - 1].key) == :negator and sentence[at - 1].key != "no"
}

const longest_aside = 5

fn is_in_aside(sentence: [Word], at: Size) -> Bool {
  claim result == rulebook.is_in_aside(sentence, at)

  earliest = max(0, at - longest_aside - 1)
  opening = earliest + (sentence[earliest..at].find_last_where(is_pause) else return false)
  follows_negator(sentence, opening)
    and sentence[at..].first_items(opening + longest_aside + 2 - at).any(is_pause)
}

fn is_pause(word: Word) -> Bool { word.key == words.pause }

// The words `start..end` of a sentence.
pub data Clause { start: Size, end: Size } where start <= end

// The clause that runs up to the word at `at`, and on from it.
pub fn clause_around(sentence: [Role], at: Size) -> Clause {
  require at <= sentence.size
  claim result.start <= at <= result.end <= sentence.size
  claim result.start == 0 or sentence[result.start - 1].is_break()
  claim result.end == sentence.size or sentence[result.end].is_break()
  claim every inside in result.start..result.end { not sentence[inside].is_break() }

  var start = at, end = at
  while start > 0 and not sentence[start - 1].is_break() { start -= 1 }
  while end < sentence.size and not sentence[end].is_break() { end += 1 }
  Clause { start, end }
}

// Whether the writer grants this clause only to make another point, as in "quiet by day but loud
// at night" or "although it was quiet by day, …".
pub fn is_conceded(sentence: [Role], clause: Clause) -> Bool {
  (clause.start > 0 and sentence[clause.start - 1] == :concession)
    or sentence[clause.end..].has(:contrast)
}

// Knows two shapes of clause by their small words: a statement, and a bare denial.
import ./grammar
import ./rulebook
import ./rulebook_shapes
import ./words { Word }

type Part =
  | pronoun
  | article
  | verb
  | opener   // It has a verb in it, or is sure to be followed by one.
  | venue    // It only names what the whole review is about.
  | helper   // It goes with a verb, or hangs what follows on an earlier word.
  | setting  // It goes on to say when or where.
  | preposition
  | padding
  | content

table listed_part(key: Str) -> Part? {
  "i" or "you" or "it" or "there" or "this" or "everything" => :pronoun
  "a" or "an" or "the" or "all" or "any" or "both" or "each" or "every" => :article
  "my" or "our" or "his" or "her" or "its" or "their" => :article
  "am" or "is" or "are" or "was" or "were" or "has" or "have" or "had" => :verb
  "feels" or "felt" or "seems" or "seemed" or "stays" or "stayed" or "remained" => :verb
  "looked" or "slept" or "got" or "found" or "enjoyed" or "loved" or "works" or "worked" => :verb
  "kept" or "came" or "gave" or "made" or "serves" or "served" => :verb
  "we" or "he" or "she" or "they"         => :opener
  "i'm" or "i've" or "we're" or "we've" or "it's" or "they're" => :opener
  "there's" or "that's" or "everything's" => :opener
  "room" or "rooms" or "hotel" or "place" => :venue
  "do" or "does" or "did" or "will" or "would" or "can" or "could" or "might" => :helper
  "be" or "been" or "think" or "to" or "that" or "which" or "who" or "what" => :helper
  "when" or "where" or "while"            => :setting
  "at" or "in" or "by" or "on" or "for" or "after" or "during" => :preposition
  "so" or "very" or "too" or "quite" or "much" or "even" or "just" or "well" or "or" => :padding
  "ever" or "once" or "always" or "often" or "still" or "also" or "then" or "here" => :padding
  "most" or "otherwise" or "overall" or "alas" or "afraid" or "true" or "case" => :padding
  "one" or "single" or "bit" or "slightest" or "way" or "chance" => :padding
  "family" or "friendly" or "lovely" or "lively" or "costly" or "smelly" or "ugly" => :content
  else                                    => none
}

// Most words that end in "ly" are padding, as "really" and "sadly" are.
fn part_of(word: Word) -> Part {
  claim is_by_the_book(result, word.key)

  listed_part(word.key) else if word.key.ends_with("ly") { :padding } else { :content }
}

spec fn is_by_the_book(part: Part, key: Str) -> Bool {
  (part == :pronoun) == rulebook_shapes.pronouns.has(key)
    and (part == :article) == rulebook_shapes.articles.has(key)
    and (part == :verb) == rulebook_shapes.verbs.has(key)
    and (part == :opener) == rulebook_shapes.openers.has(key)
    and (part == :preposition) == rulebook_shapes.prepositions.has(key)
    and (part == :padding) == rulebook_shapes.is_padding(key)
    and (part is :venue | :content) == rulebook_shapes.is_noun(key)
    and (part is :setting | :content) == not rulebook_shapes.is_small(key)
}

// Whether these words open with a subject and its verb. "The room is" and "at night it was" do,
// but "was the room", "a room that was" and "thought it was" don't.
pub fn is_statement(clause: [Word]) -> Bool {
  claim result == rulebook_shapes.is_statement(clause)

  parts = clause.map(part_of).filter(part => part != :padding)
  spec bare = clause.filter(word => not rulebook_shapes.is_padding(word.key))
  proof subject_start_is_by_the_book(parts, bare)
  start = subject_start(parts) else return false
  proof subject_and_verb_are_by_the_book(parts, bare, start)
  has_subject_and_verb(parts, start)
}

// That's after the setting in "at night it was" or "in the morning the shower was".
fn subject_start(parts: [Part]) -> Size? {
  if (try parts.first()) != :preposition { return 0 }

  rest = try parts.slice(2, parts.size)
  2 + try rest.find_where(part => part is :pronoun | :article | :opener)
}

fn has_subject_and_verb(parts: [Part], start: Size) -> Bool {
  if parts[start] == :opener { return true }

  size = parts[start..].find(:verb) else return false
  [first, ..] = parts[start..start + size] else return false
  rest = parts[start + 1..start + size]
  first is :pronoun | :article | :venue | :content
    and rest.all(
      part => part is :venue | :content | :preposition or (part == :article and first == :article)
    )
}

spec fn are_parts_of(parts: [Part], clause: [Word]) -> Bool {
  parts.size == clause.size and every at, word in clause { is_by_the_book(parts[at], word.key) }
}

proof fn subject_start_is_by_the_book(parts: [Part], clause: [Word]) {
  require are_parts_of(parts, clause)
  claim every start in 0..clause.size {
    (subject_start(parts) == start) == rulebook_shapes.is_subject_start(clause, start)
  }
}

proof fn subject_and_verb_are_by_the_book(parts: [Part], clause: [Word], start: Size) {
  require are_parts_of(parts, clause) and start < parts.size
  claim has_subject_and_verb(parts, start) == rulebook_shapes.has_subject_and_verb(clause, start)
}

// If the word at `at` is punctuation, and the clause after it denies something without saying what,
// as "it was not" and "not really" do, this is the position of its negator.
pub fn bare_denial_after(sentence: [Word], at: Size) -> Size? {
  require at < sentence.size
  claim (result is not none) == rulebook_shapes.is_bare_denial_after(sentence, at)
  claim if result is some(found) { at < found and rulebook.is_negative(sentence, found) }

  if sentence[at].key != words.pause { return none }

  var negator: Size? = none
  for next in at + 1..sentence.size {
    role = grammar.role_of(sentence[next].key)
    if role.is_break() { break }
    if role == :negator {
      negator = negator else next
    } else if part_of(sentence[next]) is :content | :setting {
      return none
    }
  }

  negator
}

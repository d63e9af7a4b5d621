// The three rules by which a negative stops praise, as README.md gives them. Like the rest of the
// rulebook, this shares no code with the reader. `found` is all the phrases in the sentence.
import ./phrases { Match }
import ./rulebook { denies, is_break, is_negative, is_turn, is_word }
import ./rulebook_shapes { is_bare_denial_after, is_statement }
import ./topics { Topic }
import ./words { Word }

// Whether the sentence has praise that may be about this topic, that no negative denies or stops,
// and that isn't wished for.
pub spec fn has_clear_praise(sentence: [Word], found: [Match], topic: Topic) -> Bool {
  opaque

  any phrase in found {
    (phrase.meaning.topic else topic) == topic
      and rulebook.reads_as_praise(phrase, sentence)
      and is_clear(phrase, sentence, found)
      and not is_wished_for(phrase, sentence, found)
  }
}

// Whether no negative stops this phrase, which would otherwise be praise.
pub spec fn is_clear(phrase: Match, sentence: [Word], found: [Match]) -> Bool {
  is_clear_in_clause(phrase, sentence, found)
    and if is_reached_from_afar(phrase, sentence) {
      is_clear_after(phrase, sentence) and is_clear_before(phrase, sentence, found)
    }
}

// Rule 1: each negative after it is in another clause, or is harmless.
pub spec fn is_clear_in_clause(phrase: Match, sentence: [Word], found: [Match]) -> Bool {
  every at in phrase.end..sentence.size {
    if is_negative(sentence, at) {
      (any between in phrase.end..at { ends_clause(sentence, between, found) })
        or is_addition(sentence, at)
        or (phrase.meaning.tone == :complaint and denies_complaint(sentence, at, found))
    }
  }
}

// Rule 2: no bare denial comes after it.
pub spec fn is_clear_after(phrase: Match, sentence: [Word]) -> Bool {
  every mark in phrase.end..sentence.size { not is_bare_denial_after(sentence, mark) }
}

// Rule 3: each negative before it has a "but" or the like between, denies a complaint, or is
// outside the statement that the phrase is in.
pub spec fn is_clear_before(phrase: Match, sentence: [Word], found: [Match]) -> Bool {
  every at in 0..phrase.start {
    if is_negative(sentence, at) {
      (any between in at..phrase.start { shields(sentence, between, phrase) })
        or denies_complaint(sentence, at, found)
        or at < statement_start(sentence, phrase.start, min(phrase.end + 1, sentence.size), found)
    }
  }
}

// Whether "would be" or "would have" comes later in its clause, which ends where it does for
// rule 1.
pub spec fn is_wished_for(phrase: Match, sentence: [Word], found: [Match]) -> Bool {
  any at in phrase.end..sentence.size {
    (is_word(sentence, at, "would be") or is_word(sentence, at, "would have"))
      and every between in phrase.end..at { not ends_clause(sentence, between, found) }
  }
}

// Rules 2 and 3 only apply to a denied complaint in the form "without noise" or "with no noise".
pub spec fn is_reached_from_afar(phrase: Match, sentence: [Word]) -> Bool {
  opaque

  phrase.meaning.tone != :complaint
    or any at in 0..phrase.start { denies(sentence, at, phrase) and is_addition(sentence, at) }
}

// A break ends a clause unless it's inside a phrase, or is an "and" between two phrases of praise
// that doesn't follow a statement.
pub spec fn ends_clause(sentence: [Word], at: Int, found: [Match]) -> Bool {
  opaque

  joins_praise = is_word(sentence, at, "and")
    and follows_praise(at, found)
    and any it in found { it.start == at + 1 and it.meaning.tone == :praise }
  is_break(sentence, at)
    and (every it in found { at <= it.start or it.end <= at + 1 })
    and if joins_praise { is_statement(sentence[clause_start(sentence, at)..at]) }
}

spec fn follows_praise(at: Int, found: [Match]) -> Bool {
  any it in found { it.end == at and it.meaning.tone == :praise }
}

// A negative only adds something if it's "without", or follows "with" or "with almost".
pub spec fn is_addition(sentence: [Word], at: Int) -> Bool {
  opaque

  is_word(sentence, at, "without")
    or (at <= sentence.size and any opening in 0..at {
      is_word(sentence, opening, "with") and every between in opening + 1..at {
        sentence[between].key is "absolutely" | "almost" | "nearly" | "practically" | "virtually"
      }
    })
}

// Whether the first phrase after this negative is a complaint that it denies.
pub spec fn denies_complaint(sentence: [Word], at: Int, found: [Match]) -> Bool {
  opaque

  found.first_where(it => it.start > at) is some(next)
    and next.meaning.tone == :complaint
    and denies(sentence, at, next)
}

// A "but" or the like shields all that follows it, and "despite" only its own clause.
pub spec fn shields(sentence: [Word], at: Int, phrase: Match) -> Bool {
  opaque

  is_turn(sentence, at)
    and if is_word(sentence, at, "despite") { clause_start(sentence, phrase.start) == at + 1 }
}

// Where the statement that has the words `from..to` in it starts, or 0 if there's none. It may be
// in an earlier clause, as in "the room is clean, quiet and cheap".
pub spec fn statement_start(sentence: [Word], from: Int, to: Int, found: [Match]) -> Int {
  decreases from

  if not (0 <= from <= to <= sentence.size) { return 0 }

  start = clause_start(sentence, from)
  if is_statement(sentence[start..to]) { return start }

  is_listed =
    start > 0 and (is_word(sentence, start - 1, "and") or follows_praise(start - 1, found))
  if is_listed { statement_start(sentence, start - 1, start - 1, found) } else { 0 }
}

// The position just after the last break before `at`.
pub spec fn clause_start(sentence: [Word], at: Int) -> Int {
  claim 0 <= result <= max(at, 0)
  claim result == 0 or is_break(sentence, result - 1)
  claim every inside in result..at { not is_break(sentence, inside) }

  if at <= 0 { 0 } else if is_break(sentence, at - 1) { at } else { clause_start(sentence, at - 1) }
}

// Finds a negative that stops praise from counting. Nobody can always tell what a negative applies
// to, so these rules would rather lose true praise than count false praise.
import ./grammar
import ./negation { Context }
import ./phrases { Match }

// Whether no negative stops this phrase, which would otherwise be praise.
pub spec fn is_clear(phrase: Match, context: Context) -> Bool {
  roles = context.roles

  // Each negator after it is in another clause, or is harmless.
  every at in phrase.end..roles.size {
    if roles[at] == :negator {
      (any between in phrase.end..at { roles[between].is_break() })
        or is_harmless(at, phrase, context)
    }
  }
}

// The position of a negator that stops this phrase.
pub fn find(phrase: Match, context: Context) -> Size? {
  require phrase.end <= context.roles.size
  claim (result is none) == is_clear(phrase, context)

  later_in_clause(phrase, context)
}

// "The hot water never came."
fn later_in_clause(phrase: Match, context: Context) -> Size? {
  for at in phrase.end..grammar.clause_around(context.roles, phrase.end).end {
    if context.roles[at] == :negator and not is_harmless(at, phrase, context) { return at }
  }

  none
}

// The second negator in "neither noisy nor dirty" only carries on what the first began.
fn is_harmless(at: Size, phrase: Match, context: Context) -> Bool {
  is_addition(at, context)
    or (phrase.meaning.tone == :complaint and negation.denies_complaint(at, context))
}

const degrees: List<Text> = ["almost", "nearly", "virtually", "practically", "absolutely"]

// "Without a view", "with no view" and "with almost no view" only add something.
fn is_addition(at: Size, context: Context) -> Bool {
  context.words[at].key == "without"
    or context.words[..at].last_where(word => not degrees.has(word.key))?.key == "with"
}

// Cuts a sentence into words. spelling.stet reads each one, punctuation.stet says what the marks
// between them do, and this joins the pairs that act as one word.
import ./characters
import ./grammar
import ./punctuation
import ./spelling

// A word or a punctuation mark, which covers the bytes `from..to` of its sentence. Words are
// compared by their `key`.
pub data Word {
  key: Text,
  from: Size,
  to: Size,
  // It follows a symbol that isn't sure to end a clause, and so is no word itself, such as "…", "/"
  // or an emoji.
  is_set_off: Bool = false,
  // It has a line break inside it, as "far from" may.
  is_wrapped: Bool = false,
}

// Every comma, dash, bracket and the like has this key, since the reader treats them all alike.
pub const pause = ","

// These pairs mean something that neither word does alone, so each becomes a single word.
const idioms: List<Text> = [
  "anything but", "far from", "less than", "lack of", "nothing but", "not only", "not just",
  "no doubt", "no wonder", "even though", "as promised", "as advertised", "as expected",
  "nothing except", "would have", "would be", "could have", "could be", "everything but",
  "the least",
]

pub fn split(sentence: Str) -> List<Word> {
  var found = List<Word>(), at = 0
  while at < sentence.size {
    spelled = spelling.read_start(sentence[at..])
    if spelled.is_empty() {
      end = at + sentence[at..].first_chars(1).size
      add_mark(edit found, sentence, at, end)
      at = end
    }

    for it in spelled {
      add_word(edit found, sentence, it.key, at, at + it.size)
      at += it.size
    }
  }

  found
}

fn add_mark(edit found: List<Word>, sentence: Str, from: Size, to: Size) {
  match punctuation.mark_at(sentence, from, found) {
    :idle => {}
    :pause => found.push(Word { key: pause, from, to })
    // Left as "no", the word in "room No. 5 was quiet" would deny the praise.
    :number_dot => found[found.size - 1].key = "number"
  }
}

fn add_word(edit found: List<Word>, sentence: Str, key: Str, from: Size, to: Size) {
  if first_half(found, sentence, key, from) is some(at) {
    first = found[at]
    joined = Word {
      ..first,
      key: "{first.key} {key}",
      to,
      is_wrapped: sentence[first.from..to].has('\n'),
    }

    found.truncate(at)
    found.push(joined)
    return
  }

  gap = sentence[found.last()?.to else 0..from]
  found.push(Word {
    key: if is_bare_least(found, key) { "the least" } else { key },
    from,
    to,
    is_set_off: gap != "-" and not characters.trim_spaces(gap).is_empty(),
    is_wrapped: sentence[from..to].has('\n'),
  })
}

// The position of the earlier word that makes a pair with the one at `from`, if there is one.
fn first_half(before: [Word], sentence: Str, key: Str, from: Size) -> Size? {
  if is_one_word((try before.last()).key, key) { return before.size - 1 }

  // A line break would cut "far from" off from the praise that it denies, so it's taken into the
  // pair. A capital, as in "Everything" with "But…" below it, starts a line of its own.
  [.., first, mark] = before else return none
  is_wrapped_negative = sentence[mark.from] == '\n'
    and spelling.leading_word(sentence[from..]) is "from" | "but" | "FROM" | "BUT"
    and grammar.role_of("{first.key} {key}") == :negator
  if is_wrapped_negative { before.size - 2 } else { none }
}

// A negative prefix is joined to its word, so that "non-soundproof" is no more praise than
// "unclean" is.
fn is_one_word(first: Str, second: Str) -> Bool {
  idioms.has("{first} {second}") or (first is "non" | "un" and grammar.role_of(second) == :plain)
}

// "Least quiet" only drops its "the", but "at least" and "not least" deny nothing.
fn is_bare_least(before: [Word], key: Str) -> Bool {
  key == "least" and (before.last()?.key else "") is not "at" | "very" | "not"
}

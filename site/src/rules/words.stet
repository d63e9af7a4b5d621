// Cuts a review into sentences, and a sentence into words.
import unicode

// A word or a punctuation mark, which covers the bytes `from..to` of its sentence. Words are
// compared by their `key`, which is in lower case, and is "not" for a word such as "wasn't".
//
// A word `is_set_off` if it follows a symbol that isn't sure to end a clause, and so is no word
// itself, such as "…", "/" or an emoji.
pub data Word { key: Text, from: Size, to: Size, is_set_off: Bool = false }

// Every comma, dash, bracket and the like has this key, since the reader treats them all alike.
pub const pause = ","

// These pairs mean something that neither word does alone, so each becomes a single word.
const idioms: List<Text> = [
  "anything but", "far from", "less than", "lack of", "nothing but", "not only", "not just",
  "no doubt", "no wonder", "even though", "as promised", "as advertised", "as expected",
  "nothing except", "would have", "would be", "could have", "could be", "everything but",
  "the least",
]

// "Cannot", and each "n't" word as it's written without its apostrophe.
const negative_verbs: List<Text> = [
  "cannot", "aint", "amnt", "arent", "cant", "couldnt", "darent", "didnt", "doesnt", "dont",
  "hadnt", "hasnt", "havent", "isnt", "maynt", "mightnt", "mustnt", "neednt", "oughtnt", "shant",
  "shouldnt", "usednt", "wasnt", "werent", "wont", "wouldnt",
]

// A sentence ends with its line, or at a stop that a space and no small letter follow. So
// "at 3 a.m. again" stays whole.
pub fn sentences(text: Str) -> List<Text> {
  var found = List<Text>()
  for line in text.lines() {
    var sentence = ""
    for piece in line.words() {
      if ends_with_stop(sentence) and not starts_small(piece) {
        found.push(replace(edit sentence, ""))
      }

      sentence.add(if sentence.is_empty() { "{piece}" } else { " {piece}" })
    }

    if not sentence.is_empty() { found.push(sentence) }
  }

  found
}

fn ends_with_stop(text: Str) -> Bool {
  bare = unicode.trim_where(text, c => c is '"' | '”' | '’' | ')')
  bare.ends_with(".") or bare.ends_with("!") or bare.ends_with("?")
}

fn starts_small(text: Str) -> Bool { text.char_list().first() is some(c) and unicode.is_lower(c) }

pub fn split(sentence: Str) -> List<Word> {
  var found = List<Word>(), at = 0
  while at < sentence.size {
    rest = sentence[at..]
    written = leading_word(rest)
    size = if written.is_empty() { rest.first_chars(1).size } else { written.size }
    if not written.is_empty() {
      gap = sentence[found.last()?.to else 0..at]
      is_set_off = gap != "-" and not unicode.trim(gap).is_empty()
      add_word(edit found, Word { key: key_of(written), from: at, to: at + size, is_set_off })
    } else if is_pause(rest) {
      found.push(Word { key: pause, from: at, to: at + size })
    }

    at += size
  }

  found
}

// An apostrophe is part of a word only when it's inside it. At either end, it's a quotation mark.
fn leading_word(text: Str) -> Str {
  (run, _) = unicode.split_prefix_where(text, c => unicode.is_word_char(c) or is_apostrophe(c))
  word = unicode.trim_where(run, is_apostrophe)
  if run.starts_with(word) { word } else { "" }
}

fn is_apostrophe(c: Char) -> Bool { c is '\'' | '’' | '‘' | '`' | '´' | 'ʼ' | '′' }

fn is_pause(text: Str) -> Bool {
  [",", ";", ":", "(", ")", "—", "–", "- ", ". ", "! ", "? "].any(mark => text.starts_with(mark))
}

// A verb that's joined to a negative doesn't hide it, in "wouldn't've" or in "nothing's".
fn key_of(written: Str) -> Text {
  var key = ""
  for c in unicode.lower(written).chars {
    key.push_char(if is_apostrophe(c) { '\'' } else { c })
  }

  if key.trim_suffix("'ve").ends_with("n't") or negative_verbs.has(key) { return "not" }

  (head, _) = key.cut('\'')
  if head is "nothing" | "nobody" | "nowhere" { head } else { key }
}

fn add_word(edit found: List<Word>, take word: Word) {
  if edit found.last() is some(last) and idioms.has("{last.key} {word.key}") {
    last.key.add(" {word.key}")
    last.to = word.to
  } else {
    found.push(word)
  }
}

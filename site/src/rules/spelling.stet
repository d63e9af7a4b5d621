// Finds where a written word ends, and gives each way of writing it the same key.
import unicode
import ./characters { is_word_char }

// A key is in lower case, and is "not" for a word such as "wasn't". `size` is in bytes, as written.
pub data Spelled { key: Text, size: Size }

// "Cannot", and each "n't" word as it's written without its apostrophe.
const negative_verbs: List<Text> = [
  "cannot", "aint", "amnt", "arent", "cant", "couldnt", "darent", "didnt", "doesnt", "dont",
  "hadnt", "hasnt", "havent", "isnt", "maynt", "mightnt", "mustnt", "neednt", "oughtnt", "shant",
  "shouldnt", "usednt", "wasnt", "werent", "wont", "wouldnt",
]

// The word that the text starts with, if any, or the two that a word such as "could've" is short
// for.
pub fn read_start(text: Str) -> List<Spelled> {
  if mistyped_negative(text) is some(written) {
    return [Spelled { key: "not", size: written.size }]
  }

  written = leading_word(text)
  if written.is_empty() { return [] }

  (head, verb) = cut_at_contraction(written, text[written.size..])
    else return [Spelled { key: key_of(written), size: written.size }]
  [
    Spelled { key: key_of(head), size: head.size },
    Spelled { key: verb, size: written.size - head.size },
  ]
}

// An apostrophe is part of a word only when it's inside it. At either end, it's a quotation mark.
pub fn leading_word(text: Str) -> Str {
  (run, rest) = unicode.split_prefix_where(text, c => is_word_char(c) or is_inner_mark(c))
  has_keycap = characters.is_keycap_frame(rest) and run.bytes.last() is some('0'..='9')
  word = unicode.trim_where(if has_keycap { run[..run.size - 1] } else { run }, is_inner_mark)
  if run.starts_with(word) { word } else { "" }
}

// An "n't" word with something else for its apostrophe, as in "wasn;t" or "wasn t".
pub fn mistyped_negative(text: Str) -> Str? {
  (stem, rest) = unicode.split_prefix_where(text, unicode.is_letter)
  if not (stem.ends_with("n") or stem.ends_with("N")) { return none }

  (gap, after) = unicode.split_prefix_where(rest, c => not is_word_char(c))
  is_negative = gap.char_count() <= 2
    and leading_word(after) is "t" | "T"
    and negative_verbs.has("{stem.lower_ascii()}t")
  if is_negative { text[..stem.size + gap.size + 1] } else { none }
}

// Cuts "could've" into "could" and "have", and the "I'd" of "I'd have" into "I" and "would".
fn cut_at_contraction(written: Str, following: Str) -> (Text, Text)? {
  (head, ending) = unicode.split_prefix_where(written, c => not is_apostrophe(c))
  if ending.is_empty() { return none }

  (_, next) = unicode.split_prefix_where(following, c => not is_word_char(c))
  match key_of(ending) {
    "'ve" if key_of(head) is "could" | "would" | "should" => (head, "have")
    "'d" if key_of(leading_word(next)) == "have" => (head, "would")
    "'d've" => (head, "would have")
    else => none
  }
}

// A verb that's joined to a negative doesn't hide it, in "wouldn't've" or in "nothing's".
pub fn key_of(written: Str) -> Text {
  var key = ""
  for c in unicode.lower(written).chars {
    if c != soft_hyphen {
      key.push_char(if is_apostrophe(c) { '\'' } else { c })
    }
  }

  bare = key.trim_suffix("'ve")
  if bare.ends_with("n't") or bare.ends_with("'nt") or negative_verbs.has(key) { return "not" }

  (head, verb) = key.cut('\'')
  if (verb else "s") is not "s" | "d" | "ll" | "re" | "ve" { return key }
  match head {
    "neither" | "nobody" | "none" | "nothing" | "nowhere" => head
    "noone" => "nobody"
    else => key
  }
}

const soft_hyphen = '\u{ad}'

pub fn is_inner_mark(c: Char) -> Bool { is_apostrophe(c) or c == soft_hyphen }

fn is_apostrophe(c: Char) -> Bool { c is '\'' | '’' | '‘' | '`' | '´' | 'ʼ' | '′' }

// Finds where a sentence has gone, if it was corrected when reviews were cut as old_sentences.stet
// cuts them.
import unicode
import old_cutting/old_sentences
import ./characters
import ./sentences
import ./words

// The sentences of the review that now hold any of this one's words. One with no words, such as a
// row of emoji, is followed by its marks, and a blank one goes to the sentence before it. One that
// the review never had stays as it is.
pub fn holders(review: Str, old_sentence: Str) -> List<Text> {
  claim not result.is_empty()

  has_words = has_a_word(old_sentence)
  current = sentences.split(review)
  whole = without_spaces(current.join(""))
  places = spans(old_sentences.split(review)).filter(it => it.text == old_sentence)
  found = spans(current).filter(now => places.any(was => {
    if was.from == was.to { return now.from < max(was.from, 1) <= now.to }

    (from, to) = (max(was.from, now.from), min(was.to, now.to))
    from < to and (not has_words or has_a_word(whole[from..to]))
  }))

  if found.is_empty() { [old_sentence] } else { found.map(it => it.text) }
}

// The two cuttings differ only in which spaces they drop, so places are counted without any.
data Span { text: Text, from: Int, to: Int }

fn spans(cut: [Text]) -> List<Span> {
  var found = List<Span>()
  for text in cut {
    from = found.last()?.to else 0
    found.push(Span { text, from, to: from + without_spaces(text).size })
  }

  found
}

fn without_spaces(text: Str) -> Text { unicode.split_where(text, characters.is_space).join("") }

fn has_a_word(text: Str) -> Bool { words.split(text).any(word => word.key != words.pause) }

// The phrase list, which the traveler can edit, and how its phrases are found in a sentence.
import json { Json }
import ./grammar
import ./topics { Topic }
import ./words { Word }

pub type Tone = praise | complaint
pub Tone is Json

// "Lumpy" has a topic and a tone. "Bed" only names a topic, and "great" has a tone that it lends to
// a topic nearby. A phrase with neither, such as "quiet word", hides the shorter ones inside it.
pub data Meaning { topic: Topic? = none, tone: Tone? = none }
pub Meaning is Json

pub data Phrase { text: Text, meaning: Meaning }
pub Phrase is Json

pub data PhraseList { phrases: List<Phrase> }
pub PhraseList is Json

pub type Refusal = no_words | only_grammar | negated_praise

pub fn PhraseList.meaning(self, meaning: Meaning) -> List<Text> {
  @phrases.filter(phrase => phrase.meaning == meaning).map(phrase => phrase.text)
}

// Whether these are two spellings of one phrase.
pub spec fn is_same(a: Str, b: Str) -> Bool { key_of(a) == key_of(b) }

// Finds the entry for this text, however the two are spelled.
pub fn PhraseList.find(self, text: Str) -> Phrase? {
  key = key_of(text)
  @phrases.first_where(phrase => key_of(phrase.text) == key)
}

pub fn PhraseList.remove(edit self, text: Str) {
  claim @phrases == (old @phrases).filter(phrase => not is_same(phrase.text, text))

  key = key_of(text)
  @phrases.retain(phrase => key_of(phrase.text) != key)
}

// A phrase has one meaning, so one that's listed already moves.
pub fn PhraseList.add(edit self, take phrase: Phrase) {
  claim @phrases == (old @phrases).filter(other => not is_same(other.text, phrase.text)) + [phrase]

  @remove(phrase.text)
  @phrases.push(phrase)
}

pub fn PhraseList.revise(edit self, removed: [Text], added: [Phrase]) {
  claim is_revision(old self, self, removed, added)

  for at, text in removed {
    invariant is_revision(old self, self, removed[..at], [])

    @remove(text)
  }

  for at, phrase in added {
    invariant is_revision(old self, self, removed, added[..at])

    @add(phrase)
  }
}

// A phrase is listed afterward just when it's the last to be added in any spelling, or else it was
// there before and the edit doesn't name it.
pub spec fn is_revision(
  before: PhraseList,
  after: PhraseList,
  removed: [Text],
  added: [Phrase],
) -> Bool {
  every phrase: Phrase {
    after.phrases.has(phrase)
      == if added.last_where(it => is_same(it.text, phrase.text)) is some(latest) {
        latest == phrase
      } else {
        before.phrases.has(phrase) and not removed.any(text => is_same(phrase.text, text))
      }
  }
}

// Says why a phrase would be of no use in the list. The reader doesn't depend on this check.
pub fn Phrase.refusal(self) -> Refusal? {
  keys = words.split(@text).map(word => word.key).filter(key => key != words.pause)
  roles = keys.map(key => grammar.role_of(key))
  if keys.is_empty() { return :no_words }
  if not roles.has(:plain) { return :only_grammar }
  if @meaning.tone == :praise and roles.has(:negator) { return :negated_praise }
  none
}

// A final "s" is dropped, so that "bed" finds "beds" and "bed's" too.
fn key_of(text: Str) -> Text { words_of(text).map(word => stem(word.key)).join(" ") }

// A mark at either end, such as a bracket, is no part of a phrase.
fn words_of(text: Str) -> List<Word> {
  all = words.split(text)
  first = all.find_where(word => word.key != words.pause) else return []
  last = all.find_last_where(word => word.key != words.pause) else return []
  all[first..last + 1].list()
}

fn stem(key: Str) -> Text { key.trim_suffix("'s").trim_suffix("s") }

// A phrase list that's been made ready for searching.
pub type Index { meanings: Map<Text, Meaning>, longest: Size }

pub fn Index.new(list: PhraseList) -> Index {
  var meanings = Map<Text, Meaning>(), longest: Size = 0
  for phrase in list.phrases {
    meanings[key_of(phrase.text)] = phrase.meaning
    longest = max(longest, words_of(phrase.text).size)
  }

  Index { meanings, longest }
}

// A phrase that was found at the words `start..end` of a sentence.
pub data Match { start: Size, end: Size, meaning: Meaning } where start < end

// Goes from left to right, and takes the longest phrase that starts at each word.
pub fn Index.search(self, sentence: [Word]) -> List<Match> {
  claim every found in result { found.end <= sentence.size }

  var matches = List<Match>(), at: Size = 0
  while at < sentence.size {
    if @longest_at(sentence, at) is some(found) {
      matches.push(found)
      at = found.end
    } else {
      at += 1
    }
  }

  matches
}

fn Index.longest_at(self, sentence: [Word], start: Size) -> Match? {
  var found: Match? = none, key = ""
  for last in start..min(start + @longest, sentence.size) {
    if last > start { key.add(" ") }
    key.add(stem(sentence[last].key))
    if @meanings.get(key) is some(meaning) { found = Match { start, end: last + 1, meaning } }
  }

  found
}

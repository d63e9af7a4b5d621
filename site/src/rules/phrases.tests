import ./starter_phrases

const quiet = Meaning { topic: :noise, tone: :praise }
const loud = Meaning { topic: :noise, tone: :complaint }

fn found_in(list: PhraseList, text: Str) -> List<Text> {
  sentence = words.split(text)
  Index(list).search(sentence).map(it => text[sentence[it.start].from..sentence[it.end - 1].to])
}

test "the longest phrase wins, and only whole words match" {
  expect found_in(starter_phrases.list, "Bed bugs in the bedroom's beds") == ["Bed bugs", "beds"]
  expect found_in(starter_phrases.list, "A disquieting, unclean place") == []
  expect found_in(PhraseList { phrases: [] }, "quiet") == []
}

test "a phrase is found however its negative is written" {
  expect found_in(starter_phrases.list, "I could not sleep") == ["not sleep"]
  expect found_in(starter_phrases.list, "We didn’t sleep") == ["didn’t sleep"]
}

test "adding a phrase that's listed moves it" {
  var list = PhraseList { phrases: [] }
  list.add(Phrase { text: "church bell", meaning: quiet })
  list.add(Phrase { text: "Church Bells", meaning: loud })
  expect list.meaning(quiet) == [] and list.meaning(loud) == ["Church Bells"]
  expect list.find("church-bell")?.meaning == loud
  list.remove("CHURCH BELL")
  expect list.phrases == []
}

test "a phrase that could never count is refused" {
  expect Phrase { text: " ?, ", meaning: quiet }.refusal() == :no_words
  expect Phrase { text: "never", meaning: loud }.refusal() == :only_grammar
  expect Phrase { text: "never quiet", meaning: quiet }.refusal() == :negated_praise
  expect Phrase { text: "never quiet", meaning: loud }.refusal() is none
}

test "the starter list has no phrase twice, and none that would be refused" {
  for phrase in starter_phrases.list.phrases {
    expect phrase.refusal() is none and starter_phrases.list.find(phrase.text) == phrase
  }
}

// Some ways to write four phrases, two of which begin alike. `words` says which phrase it is.
table Spelling | text: Str      | words: Str {
  bell         | "bell"         | "bell"
  bells        | "Bells"        | "bell"
  bell_tower   | "bell tower"   | "bell tower"
  bell_towers  | "BELL-TOWER'S" | "bell tower"
  tower        | "tower"        | "tower"
  belt         | "belt"         | "belt"
}

data Revision { removed: List<Spelling>, added: List<(Spelling, Meaning)> }

test "after any edits, the reader finds what a plain map holds" (revisions: List<Revision>) {
  var list = PhraseList { phrases: [] }, model = Map<Text, Meaning>()
  for revision in revisions {
    list.revise(
      revision.removed.map(it => Text(it.text)),
      revision.added.map(((it, meaning)) => Phrase { text: it.text, meaning }),
    )
    for it in revision.removed { _ = model.swap_remove(it.words) }
    for (it, meaning) in revision.added { model[it.words] = meaning }

    expect list.phrases.size == model.size
    index = Index(list)
    for it in Spelling.all {
      sentence = words.split(it.text)
      whole = index.search(sentence).first_where(found => found.end - found.start == sentence.size)
      expect whole?.meaning == model.get(it.words)
    }
  }
}

type Note = ding | dong
type Tune = List<Note> where 1 <= it.size <= 5

fn spelled(notes: [Note]) -> Text { notes.map(note => Text(note.name)).join(" ") }

test "a search takes the longest phrase at each word, as a plain one does" (
  listed: List<Tune>,
  extra: List<Tune>,
) {
  list = PhraseList { phrases: listed.map(tune => Phrase { text: spelled(tune), meaning: loud }) }
  var notes = List<Note>()
  for tune in extra + listed { notes.extend(tune) }

  var expected = List<Text>(), at = 0
  while at < notes.size {
    longest = listed.filter(tune => notes[at..].starts_with(tune)).max_by(tune => tune.size)
    if longest is some(tune) { expected.push(spelled(tune)) }
    at += longest?.size else 1
  }

  expect found_in(list, spelled(notes)) == expected
}

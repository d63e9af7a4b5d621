import ./starter_phrases

const quiet = Meaning { topic: :noise, tone: :praise }
const loud = Meaning { topic: :noise, tone: :complaint }

fn found_in(list: PhraseList, text: Str) -> List<Text> {
  sentence = words.split(text)
  Index(list).search(sentence).map(it => text[sentence[it.start].from..sentence[it.end - 1].to])
}

test "the longest phrase wins, and only whole words match" {
  expect found_in(starter_phrases.list, "Bed bugs in the bedroom's beds") == ["Bed bugs", "beds"]
  expect found_in(starter_phrases.list, "A disquieting, unclean place") == []
  expect found_in(PhraseList { phrases: [] }, "quiet") == []
}

test "a phrase is found however its negative is written" {
  expect found_in(starter_phrases.list, "I could not sleep") == ["not sleep"]
  expect found_in(starter_phrases.list, "We didn’t sleep") == ["didn’t sleep"]
}

test "adding a phrase that's listed moves it" {
  var list = PhraseList { phrases: [] }
  list.add(Phrase { text: "church bell", meaning: quiet })
  list.add(Phrase { text: "Church Bells", meaning: loud })
  expect list.meaning(quiet) == [] and list.meaning(loud) == ["Church Bells"]
  expect list.find("church-bell")?.meaning == loud
  list.remove("CHURCH BELL")
  expect list.phrases == []
}

test "a phrase that could never count is refused" {
  expect Phrase { text: " ?, ", meaning: quiet }.refusal() == :no_words
  expect Phrase { text: "never", meaning: loud }.refusal() == :only_grammar
  expect Phrase { text: "never quiet", meaning: quiet }.refusal() == :negated_praise
  expect Phrase { text: "never quiet", meaning: loud }.refusal() is none
}

test "the starter list has no phrase twice, and none that would be refused" {
  for phrase in starter_phrases.list.phrases {
    expect phrase.refusal() is none and starter_phrases.list.find(phrase.text) == phrase
  }
}

fn keys(sentence: Str) -> List<Text> { split(sentence).map(word => word.key) }

test "a review is cut at the ends of its sentences and lines" {
  expect sentences("Quiet room.  Great bed! Wi-Fi? None")
    == ["Quiet room.", "Great bed!", "Wi-Fi?", "None"]
  expect sentences("quiet\n\nclean") == ["quiet", "clean"]
  expect sentences("They said “quiet.” It was.") == ["They said “quiet.”", "It was."]
  expect sentences(`(Quiet.) "Clean." ‘Comfy.’ Go.`).size == 4
  expect sentences(" \n ") == []
}

test "a stop inside a sentence doesn't end it" {
  expect sentences("Bells at 6 a.m. every day. It cost 9.50 too.")
    == ["Bells at 6 a.m. every day.", "It cost 9.50 too."]
}

test "words lose their case, their hyphens and their quotation marks" {
  expect keys("A 'QUIET' café, not-so-good Wi-Fi.")
    == ["a", "quiet", "café", ",", "not", "so", "good", "wi", "fi"]
}

test "every way of writing a negative verb reads as not" {
  verb = each("wasn't", "Wasn’t", "wasnt", "couldn`t", "wasn´t", "wasnʼt", "wasn′t", "cannot")
  expect keys("it {verb} quiet") == ["it", "not", "quiet"]
}

test "an idiom is one word that covers both of its parts" {
  expect split("Far from quiet")
    == [Word { key: "far from", from: 0, to: 8 }, Word { key: "quiet", from: 9, to: 14 }]
}

test "the words of any text are in order, and each covers whole characters" (text: Text) {
  var end = 0
  for word in split(text) {
    expect end <= word.from < word.to and text.slice(word.from, word.to) is not none
    end = word.to
  }
}

import ./trying { keys }

test "words lose their case, their hyphens and their quotation marks" {
  expect keys("A 'QUIET' café, not-so-good Wi-Fi.")
    == ["a", "quiet", "café", ",", "not", "so", "good", "wi", "fi"]
}

test "an abbreviation's stop is only a pause where a sentence may end with it" {
  expect keys("St. Mary's, room No. 5") == ["st", "mary's", ",", "room", "number", "5"]
  expect keys("Main St. The bed") == ["main", "st", ",", "the", "bed"]
  expect keys("6 a.m. or 4:40 p.m. Great")
    == ["6", "a", "m", "or", "4", "40", "p", "m", ",", "great"]
  expect keys("No. Quiet") == ["no", ",", "quiet"]
  expect keys("6 A.M. in block B.I left") == ["6", "a", "m", "in", "block", "b", ",", "i", "left"]
}

test "every way of writing a negative verb reads as not" {
  verb = each("wasn't", "Wasn’t", "wasnt", "couldn`t", "wasn´t", "wasnʼt", "wasn′t", "cannot")
  expect keys("it {verb} quiet") == ["it", "not", "quiet"]
}

test "an idiom is one word that covers both of its parts" {
  expect split("Far from quiet")
    == [Word { key: "far from", from: 0, to: 8 }, Word { key: "quiet", from: 9, to: 14 }]
}

test "the words of any text are in order, and each covers whole characters" (text: Text) {
  var end = 0
  for word in split(text) {
    expect end <= word.from < word.to and text.slice(word.from, word.to) is not none
    end = word.to
  }
}

import ./starter_phrases
import ./trying { is_favorable, keys, votes }

test "words lose their case, their hyphens and their quotation marks" {
  expect keys("A 'QUIET' café, not-so-good Wi-Fi.")
    == ["a", "quiet", "café", ",", "not", "so", "good", "wi", "fi"]
}

test "an idiom is one word that covers both of its parts" {
  expect split("Far from quiet")
    == [Word { key: "far from", from: 0, to: 8 }, Word { key: "quiet", from: 9, to: 14 }]
}

test "an idiom isn't taken for the negative or the doubt in it" {
  idiom = each(
    "nothing but",
    "nothing except",
    "not only",
    "not just",
    "no doubt",
    "no wonder",
    "as promised",
    "as advertised",
    "as expected",
  )
  expect votes("It was {idiom} quiet.") == "noise praise"
  expect votes("It was {idiom} noisy.") == "noise complaint"
}

test "a negative with a line break in it makes no praise of a complaint" {
  expect votes("It was far from noisy.") == "noise praise"
  expect votes("It was far\nfrom noisy.") == ""
  expect votes("It wasn\nt noisy.") == ""
}

test "no praise counts with a negative prefix" {
  prefix = each("non-", "Non ", "un-", "least ", "our least ")
  for it in starter_phrases.list.phrases.filter(it => it.meaning.tone == :praise) {
    expect not is_favorable("{prefix}{it.text} bed.")
  }
}

test "the words of any text are in order, and each covers whole characters" (text: Text) {
  var end = 0
  for word in split(text) {
    expect end <= word.from < word.to and text.slice(word.from, word.to) is not none
    end = word.to
  }
}

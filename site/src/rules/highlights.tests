import ./fixtures { starter_index }
import ./pastes
import ./sentences { Sentence }

fn reading_of(text: Str) -> Reading { reader.read_sentence(Sentence { text }, starter_index) }

fn marked(text: Str, about: [Topic]) -> Text {
  pieces(reading_of(text), about)
    .map(it => if it.mark == :plain { it.text } else { "[{it.mark.name}: {it.text}]" })
    .join("")
}

test "a negator is marked with its phrase" {
  expect marked("It was never really quiet.", [:noise]) == "It was [complaint: never really quiet]."
  expect marked("Quiet it was not.", [:noise]) == "[complaint: Quiet it was not]."
  expect marked("No noise at all.", [:noise]) == "[praise: No noise] at all."
}

test "only the topics asked for are marked" {
  expect marked("Quiet, with a hard bed.", [:beds])
    == "Quiet, with a [complaint: hard] [subject: bed]."
}

test "what didn't count is set aside, and explained" {
  text = "Quiet by day but loud at night."
  expect marked(text, [:noise]) == "[set_aside: Quiet] by day but [complaint: loud] at night."
  reading = reading_of(text)
  expect reading.findings.map(it => explain(reading, it))
    == ["“Quiet” gives way to the sentence's main point.", "“loud” is a complaint."]
}

fn explained(text: Str) -> List<Text> {
  reading = reading_of(text)
  reading.findings.map(it => explain(reading, it))
}

test "stopped praise is set aside, and its explanation names the negative" {
  expect marked("The hot water didn't work.", [:showers])
    == "The [set_aside: hot water] didn't work."
  expect explained("The hot water didn't work.")
    == ["“hot water” may be denied by the negative “didn't” after it, so it doesn't count."]
  expect explained("It was Never once, day or night, quiet.")
    == ["“quiet” may be denied by the negative “Never” before it, so it doesn't count."]
  expect explained("Quiet - not really.")
    == ["“Quiet” may be denied by the negative “not” after it, so it doesn't count."]
  expect explained("A night without noise is impossible here.")
    == ["“without noise” may be denied by the negative “impossible” after it, so it doesn't count."]
}

test "praise that was only hoped for isn't blamed on a negative" {
  expect explained("We hoped for a calm and quiet room.")
    == ["“quiet” was only hoped, feared or asked, so it doesn't count."]
}

test "a wish is set aside, and marked with the guest's own words" {
  expect marked("I'd have liked quiet.", [:noise]) == "I[set_aside: 'd have liked quiet]."
  expect marked("It should've been quiet.", [:noise]) == "It [set_aside: should've been quiet]."
  expect explained("Less noise would be nice.")
    == ["“Less noise” may be only a wish, with the “would” after it, so it doesn't count."]
}

test "the pieces always spell the sentence" (picks: List<u8>, tail: Text) {
  vocabulary = [
    "not", "no", "but", "and", ",", "quiet", "noisy", "bed", "great", "if", "é", "sleep",
  ]
  drawn = picks.map(pick => Text(vocabulary[pick % vocabulary.size])).join(" ") + tail
  text = drawn.first_chars(pastes.longest_text)
  reading = reading_of(text)
  expect pieces(reading, Topic.all).map(piece => piece.text).join("") == text
  for finding in reading.findings { expect explain(reading, finding).starts_with("“") }
}

test "a sentence of a thousand words is explained in good time" {
  reading = reading_of("great bed ".repeat(500))
  expect reading.findings.count(it => explain(reading, it) == "“great” is praise.") == 500
}

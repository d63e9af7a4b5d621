import unicode
import ./fixtures { starter_index }
import ./highlights
import ./phrases { Meaning, Phrase, PhraseList }
import ./starter_phrases
import ./trying { votes }

test "each clause goes to its own topic" {
  expect votes("Great bed, terrible shower.") == "beds praise, showers complaint"
  expect votes("The Wi-Fi was slow and breakfast was good.") == "wifi complaint, breakfast praise"
  expect votes("A hard mattress with great coffee.") == "beds complaint, breakfast praise"
  expect votes("No hot water and no noise.") == "noise praise, showers complaint"
}

test "an opinion of something else isn't pinned on a topic" {
  expect votes("The staff were wonderful.") == ""
  expect votes("We had breakfast and the staff were awful.") == ""
  expect votes("Twin beds, great location.") == ""
  expect votes("I had a quiet word with the manager.") == ""
}

test "an opinion with no subject goes on from the clause before" {
  expect votes("The bed was big and comfortable.") == "beds praise"
  expect votes("The Wi-Fi is free but slow in the evenings.") == "wifi complaint"
}

test "it goes on from the latest topic, and a preposition after it isn't its subject" {
  rest = each(
    "in June",
    "on Sundays",
    "by noon",
    "for calls",
    "with video",
    "after six",
    "every day",
    "enough",
    "as ever",
  )
  expect votes("We skipped breakfast, and the Wi-Fi was free but slow {rest}.") == "wifi complaint"
}

test "an opinion between two topics goes to the one that follows" {
  expect votes("After the shower great coffee.") == "breakfast praise"
}

test "a topic that's only named has no stance, unless it was missing" {
  expect votes("We didn't try the breakfast.") == ""
  expect votes("There was no Wi-Fi.") == "wifi complaint"
  expect votes("No Wi-Fi problems.") == ""
  expect votes("No problems with the Wi-Fi.") == "wifi praise"
}

test "the main clause outweighs a conceded one on the same topic" {
  expect votes("Quiet by day but loud at night.") == "noise complaint"
  expect votes("The street is loud, but our room was quiet.") == "noise praise"
  expect votes("It was loud at night, although quiet by day.") == "noise complaint"
  expect votes("The bed looked lovely but was hard.") == "beds complaint"
}

test "praise gives way to a complaint, on the same topic only" {
  expect votes("Quiet by day but loud at night.") == "noise complaint"
  expect votes("The room was quiet, but the street was loud.") == "noise complaint"
  expect votes("Our room was never quiet, but the breakfast was great.")
    == "noise complaint, breakfast praise"
}

fn is_said_to_give_way(text: Str) -> Bool {
  reading = read_sentence(Sentence { text }, starter_index)
  reading.findings.any(it => highlights.explain(reading, it).contains("gives way"))
}

test "praise after a but doesn't cancel a warning" {
  for review in [
    "Our room was never quiet, but the garden was peaceful.",
    "Although it was never quiet, the garden was peaceful.",
    "The room was noisy, but the garden was peaceful.",
    "The garden was peaceful, though the room was noisy.",
    "The street is never quiet, but the rooms are silent.",
    "Our room was noisy, but the back rooms are quieter.",
  ] {
    expect votes(review) == "noise mixed"
    expect not is_said_to_give_way(review)
  }

  expect votes("The room was not clean, but the lobby was spotless.") == "cleanliness mixed"
  expect votes("The bed was lumpy, but the pillows were great.") == "beds mixed"
}

test "a complaint about somewhere else gives way to praise of the room" {
  for review in [
    "The street is noisy, but the rooms are silent.",
    "Although the station is loud, our room was quiet.",
    "It was noisy, but the breakfast room was peaceful.",
  ] {
    expect votes(review) == "noise praise"
    expect is_said_to_give_way(review)
  }
}

// Each way of granting one clause so as to make the other's point.
fn contrasted(conceded: Str, main: Str) -> List<Text> {
  rulebook.contrasts.map(word => "{conceded}, {word} {main}.")
    + rulebook.concessions.flat_map(word => [
      "{word} {conceded}, {main}.",
      "{main}, {word} {conceded}.",
    ])
}

table Place | text: Str      | is_room: Bool {
  street    | "the street"   | false
  bathroom  | "a bathroom"   | false
  room      | "our room"     | true
  rooms     | "the Rooms"    | true
  part      | "a room’s end" | true
}

test "on every topic, a complaint only gives way from outside the room to praise inside it" {
  (topic, good, bad) = each(
    ("noise", "quiet", "noisy"),
    ("beds", "comfy", "lumpy"),
    ("showers", "hot water", "a trickle"),
    ("cleanliness", "spotless", "dirty"),
    ("wifi", "fast Wi-Fi", "buffering"),
    ("breakfast", "homemade", "stale"),
  )
  for blamed in Place.all {
    for praised in Place.all {
      praise = "{praised.text} was {good}"
      expected = if praised.is_room and not blamed.is_room { "praise" } else { "mixed" }
      for text in contrasted("{blamed.text} was {bad}", praise) {
        expect votes(text) == "{topic} {expected}"
      }

      for text in contrasted("{blamed.text} was never {good}", praise) {
        expect votes(text) == "{topic} mixed"
      }

      for text in contrasted(praise, "{blamed.text} was {bad}") {
        expect votes(text) == "{topic} complaint"
      }
    }
  }
}

test "denied praise never gives way, even if it's listed whole as a complaint" {
  (topic, praise) = each((Topic.noise, "quiet"), (Topic.showers, "hot water"))
  for negative in rulebook.negatives + ["wasn't"] {
    for text in [
      "{negative} {praise}",
      "{negative} at all {praise}",
      "{praise} it was {negative}",
    ] {
      var list = starter_phrases.list
      list.add(Phrase { text, meaning: Meaning { topic, tone: :complaint } })
      reading =
        read_sentence(Sentence { text: "Although {text}, the room was {praise}." }, Index(list))
      expect reading.stance(topic).complains()
    }
  }
}

test "a listed complaint with a negative in it, but no praise, gives way like any other" {
  expect votes("We couldn't sleep on the terrace, but the room was quiet.") == "noise praise"
}

test "a room only counts in the phrase's own clause" {
  expect votes("Quiet despite the noise outside.") == "noise mixed"
  expect votes("The street is noisy, but the room was big and quiet.") == "noise mixed"
  expect votes("The room was small and noisy, but the back rooms are quiet.") == "noise praise"
  expect votes("The street is noisy, but we heard no noise in the room.") == "noise praise"
}

test "stopped praise neither cancels a conceded complaint nor revives conceded praise" {
  expect votes("Loud by day, but a quiet night is impossible too.") == "noise complaint"
  expect votes("Quiet by day, but a peaceful night is impossible here.") == ""
}

test "a contrast between two topics keeps both" {
  expect votes("A comfy bed but a weak shower.") == "beds praise, showers complaint"
  expect votes("Although it was noisy, it was clean.") == "noise complaint, cleanliness praise"
}

test "praise and a complaint of the same standing are mixed" {
  expect votes("One room was quiet and the other was noisy.") == "noise mixed"
}

table Token  | text: Str {
  plain      | "calm"
  other      | "drop"
  negative   | "never"
  answer     | "no"
  doubt      | "hoped"
  contrast   | "but"
  joint      | "and"
  concession | "though"
  filler     | "the"
  comma      | ","
  bracket    | ")"
}

type Tokens = List<Token> where 1 <= it.size <= 4

test "any phrase that the list accepts counts as listed" (tokens: Tokens, tone: Tone) {
  text = tokens.map(it => Text(it.text)).join(" ")
  phrase = Phrase { text, meaning: Meaning { topic: :noise, tone } }
  if phrase.refusal() is not none { return }

  index = Index(PhraseList { phrases: [phrase] })
  said = unicode.trim_where(text, c => c is ',' | ')' | ' ')
  expect votes("It felt {said} here.", index: index) == "noise {tone.name}"
}

test "any text can be read" (pieces: List<u8>, noise: Text) {
  vocabulary = [
    "not", "no", "but", "and", ",", "quiet", "noisy", "bed", "great", "though", "?", "if",
  ]
  text = pieces.map(piece => Text(vocabulary[piece % vocabulary.size])).join(" ")
  for reading in read_review("{text} {noise}", starter_index) {
    for topic in Topic.all {
      expect reading.stance(topic) == :neutral or reading.mentions(topic)
    }
  }
}

test "the misreadings that README.md admits to are real" {
  expect votes("The shower needs work.") == "showers praise"
  expect votes("The Wi-Fi refused to work.") == "wifi praise"
  expect votes("Clean: 1/10") == "cleanliness praise"
  expect votes("The room was dust-free.") == "cleanliness complaint"
  expect votes("The room was free of noise.") == "noise complaint"
  expect votes("We came in spring.") == "beds complaint"
  expect votes("The bed and the shower were great.") == "showers praise"
  expect votes("Everything was perfect apart from the Wi-Fi.") == "wifi praise"
  expect votes("Quiet it was not… just awful.") == "noise praise"
  expect votes("Not even Prof. Lee found it quiet.") == "noise praise"
  expect votes("Without earplugs, sleep is impossible.") == "noise praise"
  expect votes("No view, the garden offers silence.") == ""
  expect votes("Couldn't have been quieter.") == "noise complaint"
  expect votes("Quiet to say the least.") == "noise complaint"
  expect votes("No-frills quiet hotel.") == "noise complaint"
  expect votes("No\nnoise.") == "noise complaint"
  expect votes("Cons: none\nPros: very quiet") == "noise complaint"
  expect votes("Noise is not a problem.") == "noise complaint"
  expect votes("We were told it was quiet.") == "noise praise"
  expect votes("I was afraid it might be noisy.") == "noise complaint"
  expect votes("Is there no Wi-Fi?") == "wifi complaint"
  expect votes("We feared noise and thin walls.") == "noise complaint"
  expect votes("Was it noisy? No, it was quiet.") == ""
  expect votes("As we feared it was never quiet. Peaceful garden.") == "noise praise"
  expect votes("the bar was loud. would i go back? no.") == ""
}

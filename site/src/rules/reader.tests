import unicode
import ./fixtures { starter_index }
import ./phrases { Meaning, Phrase, PhraseList }
import ./starter_phrases
import ./trying { contractions, is_favorable, keys, marks, negatives, praises, votes }

test "each clause goes to its own topic" {
  expect votes("Great bed, terrible shower.") == "beds praise, showers complaint"
  expect votes("The Wi-Fi was slow and breakfast was good.") == "wifi complaint, breakfast praise"
  expect votes("A hard mattress with great coffee.") == "beds complaint, breakfast praise"
  expect votes("No hot water and no noise.") == "noise praise, showers complaint"
}

test "the everyday words of real reviews are read, on whichever topic is named" {
  praise = each("amazing", "fantastic", "nice")
  expect votes("The bed was {praise}.") == "beds praise"
  expect votes("The shower wasn't {praise}.") == "showers complaint"
  expect votes("The staff were {praise}.") == ""
  expect votes("Horrible coffee, horrible view.") == "breakfast complaint"
  expect votes("The room was filthy.") == "cleanliness complaint"
}

test "an opinion of something else isn't pinned on a topic" {
  expect votes("The staff were wonderful.") == ""
  expect votes("We had breakfast and the staff were awful.") == ""
  expect votes("Twin beds, great location.") == ""
  expect votes("I had a quiet word with the manager.") == ""
}

test "an opinion with no subject goes on from the clause before" {
  expect votes("The bed was big and comfortable.") == "beds praise"
  expect votes("The Wi-Fi is free but slow in the evenings.") == "wifi complaint"
}

test "it goes on from the latest topic, and a preposition after it isn't its subject" {
  rest = each(
    "in June",
    "on Sundays",
    "by noon",
    "for calls",
    "with video",
    "after six",
    "every day",
    "enough",
    "as ever",
  )
  expect votes("We skipped breakfast, and the Wi-Fi was free but slow {rest}.") == "wifi complaint"
}

test "an opinion between two topics goes to the one that follows" {
  expect votes("After the shower great coffee.") == "breakfast praise"
}

test "an idiom isn't taken for the negative or the doubt in it" {
  idiom = each(
    "nothing but",
    "nothing except",
    "not only",
    "not just",
    "no doubt",
    "no wonder",
    "as promised",
    "as advertised",
    "as expected",
  )
  expect votes("It was {idiom} quiet.") == "noise praise"
  expect votes("It was {idiom} noisy.") == "noise complaint"
}

test "the main clause outweighs a conceded one on the same topic" {
  expect votes("Quiet by day but loud at night.") == "noise complaint"
  expect votes("The street is loud, but our room was quiet.") == "noise praise"
  expect votes("It was loud at night, although quiet by day.") == "noise complaint"
  expect votes("The bed looked lovely but was hard.") == "beds complaint"
}

// Each way of granting one clause so as to make the other's point.
fn contrasted(conceded: Str, main: Str) -> List<Text> {
  rulebook.contrasts.map(word => "{conceded}, {word} {main}.")
    + rulebook.concessions.flat_map(word => [
      "{word} {conceded}, {main}.",
      "{main}, {word} {conceded}.",
    ])
}

table Place | text: Str      | is_room: Bool {
  street    | "the street"   | false
  bathroom  | "a bathroom"   | false
  room      | "our room"     | true
  rooms     | "the Rooms"    | true
  part      | "a room’s end" | true
}

test "on every topic, a complaint only gives way from outside the room to praise inside it" {
  (topic, good, bad) = each(
    ("noise", "quiet", "noisy"),
    ("beds", "comfy", "lumpy"),
    ("showers", "hot water", "a trickle"),
    ("cleanliness", "spotless", "dirty"),
    ("wifi", "fast Wi-Fi", "buffering"),
    ("breakfast", "homemade", "stale"),
  )
  for blamed in Place.all {
    for praised in Place.all {
      praise = "{praised.text} was {good}"
      expected = if praised.is_room and not blamed.is_room { "praise" } else { "mixed" }
      for text in contrasted("{blamed.text} was {bad}", praise) {
        expect votes(text) == "{topic} {expected}"
      }

      for text in contrasted("{blamed.text} was never {good}", praise) {
        expect votes(text) == "{topic} mixed"
      }

      for text in contrasted(praise, "{blamed.text} was {bad}") {
        expect votes(text) == "{topic} complaint"
      }
    }
  }
}

test "a listed complaint with a negative in it, but no praise, gives way like any other" {
  expect votes("We couldn't sleep on the terrace, but the room was quiet.") == "noise praise"
}

test "a room only counts in the phrase's own clause" {
  expect votes("Quiet despite the noise outside.") == "noise mixed"
  expect votes("The street is noisy, but the room was big and quiet.") == "noise mixed"
  expect votes("The room was small and noisy, but the back rooms are quiet.") == "noise praise"
  expect votes("The street is noisy, but we heard no noise in the room.") == "noise praise"
}

test "stopped praise neither cancels a conceded complaint nor revives conceded praise" {
  expect votes("Loud by day, but a quiet night is impossible too.") == "noise complaint"
  expect votes("Quiet by day, but a peaceful night is impossible here.") == ""
}

test "a denied complaint isn't stopped by a negative that only echoes it" {
  text = each(
    "Neither noisy nor dirty.",
    "No noise no problems.",
    "No view, no noise.",
    "No noise, none at all.",
  )
  expect votes(text) == "noise praise"
}

test "a negative is only spent on a complaint that it denies" {
  expect votes("No noise at all, comfy bed.") == "noise praise, beds praise"
  expect votes("Couldn't sleep, comfy bed.") == "noise complaint"
  expect votes("No view, no noise, comfy bed.") == "noise praise"
}

test "a negative after two joined phrases of praise stops both" {
  expect votes("Quiet and clean are not words I would use.") == ""
  expect votes("Quiet and clean it was not.") == "cleanliness complaint"
  expect votes("A quiet bed and breakfast it was not.") == ""
  expect votes("The bed was comfy and hot water never came.") == "beds praise"
}

test "a contrast between two topics keeps both" {
  expect votes("A comfy bed but a weak shower.") == "beds praise, showers complaint"
  expect votes("Although it was noisy, it was clean.") == "noise complaint, cleanliness praise"
}

test "praise and a complaint of the same standing are mixed" {
  expect votes("One room was quiet and the other was noisy.") == "noise mixed"
}

test "a topic that's only named has no stance, unless it was missing" {
  expect votes("We didn't try the breakfast.") == ""
  expect votes("There was no Wi-Fi.") == "wifi complaint"
  expect votes("No Wi-Fi problems.") == ""
  expect votes("No problems with the Wi-Fi.") == "wifi praise"
}

test "each name for soundproofing takes the opinion that's given of it" {
  name = each("soundproofing", "glazing", "sound insulation", "noise insulation")
  expect votes("There was no {name}.") == "noise complaint"
  expect votes("We asked about it, and they have {name}.") == ""
  for tone in Tone.all {
    for opinion in starter_phrases.list.meaning(Meaning { tone }) {
      expect votes("{opinion} {name}.") == "noise {tone.name}"
      expect votes("The {name} was {opinion}.") == "noise {tone.name}"
    }
  }

  for negative in rulebook.negatives { expect not is_favorable("{negative} {name}.") }
}

test "earplugs that weren't enough are a complaint, wherever that's said" {
  opening = each("", "Sadly, ", "We tried, but ", "Sleep was impossible, ", "It was so loud that ")
  for ending in ["helped", "were enough", "could block it out", "will save you, sadly"] {
    expect votes("{opening}not even earplugs {ending}.") == "noise complaint"
  }
}

test "hot water that ran out or was broken is a complaint" {
  for text in ["The hot water ran out.", "We ran out of hot water.", "The hot water was broken."] {
    expect votes(text) == "showers complaint"
  }

  expect votes("Plenty of hot water.") == "showers praise"
  expect votes("We never ran out of hot water.") == "showers praise"
}

test "noise that was no problem counts for neither side" {
  (denial, what) = (each("was never", "was not", "wasn't"), each("a problem", "an issue"))
  expect votes("Noise {denial} {what}.") == ""
  expect votes("Noise was {what}.") == "noise complaint"
}

test "the limits that README.md gives for negatives are real" {
  for text in [
    "I have never heard that much noise.",
    "No noise - not really.",
    "No view; however, quiet.",
    "Never once, though we tried, quiet.",
    "Not exactly, however, quiet.",
    "I don't think, honestly, it was quiet.",
    "Quiet, not at night.",
    "Quiet, though not at night.",
  ] {
    expect votes(text) == "noise praise"
  }

  expect votes("Clean and not expensive.") == "cleanliness praise"
  expect votes("Hot water and towels were not provided.") == "showers praise"
  expect votes("The Wi-Fi never gave me trouble.") == ""
  expect votes("We couldn't hear the TV for the noise.") == ""
}

type Padding = really | ever | comma | exactly | at_all | what_you_would_call

test "no padding lets a negated quiet through" (padding: List<Padding>) {
  negator = each("never", "not", "wasn’t", "hardly", "far from", "anything but")
  var text = "It {negator}"
  for at, piece in padding {
    // A comma further on may fairly start a new clause.
    if piece == :comma and at > 0 { continue }
    text.add(if piece == :comma { "," } else { " {piece.name.replace("_", " ")}" })
  }

  expect votes("{text} quiet.") == "noise complaint"
}

test "every negative does to every opinion what never does" {
  opinions = starter_phrases.list.phrases.filter(it => it.meaning.tone is not none)
  for negative in negatives {
    for opinion in opinions {
      expect votes("The bed was {negative} {opinion.text}.")
        == votes("The bed was never {opinion.text}.")
    }
  }
}

test "every n't word is the same word with its apostrophe one letter early" {
  apostrophe = each("'", "’", "‘", "`", "´", "ʼ", "′")
  for right in contractions.flat_map(word => [word, "{word}'ve"]) {
    early = right.replace("n't", "{apostrophe}nt")
    for written in [early, early.upper_ascii()] {
      expect keys("It {written} be quiet.") == keys("It {right} be quiet.")
    }
  }
}

test "a contracted doubt has the words that it's short for" {
  apostrophe = each("'", "’", "‘", "`", "´", "ʼ", "′")
  subjects = ["I", "we", "it", "they", "that", "the room", "nobody"]
  pairs = [
    ("could've", "could have"), ("would've", "would have"), ("should've", "should have"),
  ].flat_map(((short, full)) => subjects.map(it => ("{it} {short}", "{it} {full}")))
    + subjects.flat_map(it => ["'d have", "'d've"].map(short => (it + short, "{it} would have")))
  for (short, full) in pairs {
    for written in [short, short.upper_ascii()] {
      expect keys("{written.replace("'", apostrophe)} been quiet.") == keys("{full} been quiet.")
    }
  }

  expect keys("We'd had quiet, I've heard") == ["we'd", "had", "quiet", ",", "i've", "heard"]
}

test "a negative isn't lost to the way that it's written" {
  text = each(
    "It wasn´t quiet.",
    "It wouldn't've been quiet.",
    "Nothing's quiet here.",
    "Nobody'd call it quiet.",
    "They lack quiet rooms.",
  )
  expect votes(text) == "noise complaint"
}

test "no complaint becomes praise by starting a new thought after a negative" {
  turn = each(", ", " - ", " and ", " but ", " because ", " although ")
  opening = each("", "too ", "it was ", "with all the ")
  ending = each(".", ", sadly.")
  for negative in negatives {
    expect not is_favorable("We {negative}{turn}{opening}noise{ending}")
  }
}

test "every complaint counts after a negative that needs nothing more" {
  ending = each(
    "Sleep was impossible",
    "We were unable",
    "We saw nobody",
    "Views: none",
    "We got nothing",
    "Sleep: zero",
  )
  complaints = starter_phrases.list.phrases.filter(it => it.meaning.tone == :complaint)
  for mark in marks + [" and ", " because ", "… ", "\n", ", sadly, "] {
    for it in complaints {
      expect votes("{ending}{mark}{it.text} bed, sadly.") == votes("{it.text} bed, sadly.")
    }
  }
}

test "a second negative makes no praise of a complaint that the first still reaches" {
  mark = each(marks + [" and ", " but ", "… ", "\n"])
  for first in rulebook.negatives.filter(negative => negative != "no") {
    // "Nothing but" is an idiom, and no negative.
    if first == "nothing" and mark == " but " { continue }
    for second in ["no", "not even", "never"] {
      expect not is_favorable("It was {first}{mark}{second} noise.")
    }
  }
}

test "no praise counts with a negative later in its clause" {
  praise = each(praises)
  expect is_favorable("{praise} is on offer.")
  for negative in negatives {
    for gap in ["", "is", "for two tired guests was", "with the window open is"] {
      expect not is_favorable("{praise} {gap} {negative} on offer.")
    }

    expect not is_favorable("Silent and spotless and comfy {praise} is {negative} on offer.")
  }
}

test "any praise counts with a negative that only adds something" {
  addition = each("with no view", "without a view", "with almost no view", "with hardly a view")
  for praise in praises {
    expect is_favorable("{praise} {addition}.")
    expect not is_favorable("{praise} {addition} is not on offer.")
  }
}

table Aside      | text: Str {
  time           | "day or night"
  hedge          | "shall we say"
  statement      | "I am sorry to say"
  joined         | "and we stayed for a whole week in June"
  with_complaint | "with all the trouble"
  despite        | "despite the brochure"
}

type Asides = List<Aside> where it.size <= 4

test "no asides hide a negative from the praise after it" (asides: Asides, picks: [u8; 3]) {
  negative = negatives[picks[0] % negatives.size]
  mark = marks[picks[1] % marks.size]
  lead = "It was {negative} {["once", "exactly", "at all"][picks[2] % 3]}"
  before = ([lead] + asides.map(aside => Text(aside.text))).join(mark)
  for praise in praises {
    expect not is_favorable("{before}{mark}{praise}.")
    expect not is_favorable("{before}{mark}cheap and truly {praise}.")
  }
}

test "any praise counts once an earlier negative has ended" {
  lead = each(
    "No view, but",
    "No view, although",
    "No view despite",
    "No problems at all,",
    "No view, we had",
    "No view and there was a sofa and",
    "No view, the hotel is lovely,",
  )
  for praise in praises { expect is_favorable("{lead} {praise}.") }
}

test "no praise counts before a bare denial" {
  denial = each("it was not", "not really", "never", "which it isnt", "far from it", "sadly no")
  for praise in praises {
    for mark in marks {
      for ending in [".", ", I have to say.", " and we left."] {
        expect not is_favorable("{praise}{mark}{denial}{ending}")
      }
    }

    expect not is_favorable("{praise} and cheap, however, {denial}.")
  }
}

// Each has a stop, a comma or a colon in it that ends nothing.
const settings: List<Text> = [
  "at St. Mary's", "for Mr. Lee", "for Mrs. Lee", "for Ms. Lee", "for Dr. Lee", "by Mt. Snow",
  "in room No. 5", "in room no.5", "at 3 a.m. here", "at 3 P.M. here", "at 4:40", "for $1,000",
  "for 9.50", "for approx. 2 hours", "for naps etc. here", "on Park Ave. here",
]

test "the marks in a name, a time or a number change nothing that a negative does" {
  setting = each(settings)
  for praise in praises {
    expect is_favorable("We had {praise} {setting}.")
    expect not is_favorable("{praise} {setting} is not on offer.")
  }

  for negative in negatives {
    expect not is_favorable("A night {negative} spent {setting} was quiet.")
  }
}

test "a break in a sentence stops praise wherever a comma would" {
  pause = each("\n", "\r\n", ",\n", "\n- ", "... ", "…\n")
  for praise in praises {
    for written in [praise, praise.upper_ascii()] {
      expect is_favorable("Cheap{pause}{written}.")
      expect not is_favorable("It was never{pause}{written}.")
      expect not is_favorable("It was never once{pause}Day or night{pause}{written}.")
    }
  }
}

test "a bare denial stops the praise before it, however that ended" {
  denial = each(
    "No. 3 trains an hour.",
    "It was not.",
    "Not really.",
    "NOT!",
    "Never",
    "Not at all, we left.",
  )
  for praise in praises {
    for ending in [". ", "! ", "... ", "\n", ".\n", ".” "] {
      expect not is_favorable("{praise}{ending}{denial}")
    }

    expect is_favorable("{praise}. Was it cheap? {denial}")
  }
}

test "never quiet isn't praise even if the list says that it is" {
  var list = starter_phrases.list
  list.add(Phrase {
    text: each("never quiet", "was never"),
    meaning: Meaning { topic: :noise, tone: :praise },
  })

  expect votes("It was never quiet.", index: Index(list)) == "noise complaint"
}

test "denied praise never gives way, even if it's listed whole as a complaint" {
  (topic, praise) = each((Topic.noise, "quiet"), (Topic.showers, "hot water"))
  for negative in rulebook.negatives + ["wasn't"] {
    for text in [
      "{negative} {praise}",
      "{negative} at all {praise}",
      "{praise} it was {negative}",
    ] {
      var list = starter_phrases.list
      list.add(Phrase { text, meaning: Meaning { topic, tone: :complaint } })
      reading =
        read_sentence(Sentence { text: "Although {text}, the room was {praise}." }, Index(list))
      expect reading.stance(topic).complains()
    }
  }
}

table Token  | text: Str {
  plain      | "calm"
  other      | "drop"
  negative   | "never"
  answer     | "no"
  doubt      | "hoped"
  contrast   | "but"
  joint      | "and"
  concession | "though"
  filler     | "the"
  comma      | ","
  bracket    | ")"
}

type Tokens = List<Token> where 1 <= it.size <= 4

test "any phrase that the list accepts counts as listed" (tokens: Tokens, tone: Tone) {
  text = tokens.map(it => Text(it.text)).join(" ")
  phrase = Phrase { text, meaning: Meaning { topic: :noise, tone } }
  if phrase.refusal() is not none { return }

  index = Index(PhraseList { phrases: [phrase] })
  said = unicode.trim_where(text, c => c is ',' | ')' | ' ')
  expect votes("It felt {said} here.", index: index) == "noise {tone.name}"
}

test "any text can be read" (pieces: List<u8>, noise: Text) {
  vocabulary = [
    "not", "no", "but", "and", ",", "quiet", "noisy", "bed", "great", "though", "?", "if",
  ]
  text = pieces.map(piece => Text(vocabulary[piece % vocabulary.size])).join(" ")
  for reading in read_review("{text} {noise}", starter_index) {
    for topic in Topic.all {
      expect reading.stance(topic) == :neutral or reading.mentions(topic)
    }
  }
}

// All of ASCII's marks, all of Unicode's general punctuation, and some emoji.
const symbols: List<Text> = [(0x21, 0x7f), (0x2010, 0x2060), (0x1f620, 0x1f630)]
  .flat_map(((from, to)) => List.filled_by(to - from, n => from + n))
  .filter_map(code => Char.of(code))
  .filter(c => unicode.is_punctuation_or_symbol(c))
  .map(c => "{c}")

test "a negative verb denies praise whatever is typed for its apostrophe" {
  for mark in symbols + [" ", " '", "' "] {
    for verb in ["wasn't", "ISN'T", "can't"] {
      expect votes("It {verb.replace("'", mark)} be quiet.")
        == if mark == "?" { "" } else { "noise complaint" }
    }
  }
}

test "a negative denies praise with a soft hyphen inside it, or a verb joined to it" {
  for negative in rulebook.negatives + negatives {
    for at in 1..negative.size {
      expect votes("It was {negative[..at]}\u{ad}{negative[at..]} quiet.") == "noise complaint"
    }
  }

  for negative in ["nobody", "noone", "none", "nothing", "nowhere", "neither"] {
    for verb in ["", "'s", "'d", "'ll", "'ve"] {
      expect votes("{negative}{verb} quiet.") == "noise complaint"
    }
  }
}

test "no praise counts with a negative prefix" {
  prefix = each("non-", "Non ", "un-", "least ", "our least ")
  for it in starter_phrases.list.phrases.filter(it => it.meaning.tone == :praise) {
    expect not is_favorable("{prefix}{it.text} bed.")
  }
}

test "no mark of any kind lets a negative make a complaint into praise" {
  negative = each("impossible", "none", "couldn't")
  for mark in symbols {
    for gap in ["{mark} ", " {mark} ", "{mark}{mark}", " {mark}"] {
      expect not is_favorable("We {negative}{gap}noise.")
      expect not is_favorable("We {negative}{gap}too noisy.")
      expect not is_favorable("We {negative} at all{gap}noisy.")
    }
  }

  expect votes(each("A no-noise hotel.", "No\u{a0}noise.")) == "noise praise"
}

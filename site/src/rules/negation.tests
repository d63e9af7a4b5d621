import ./fixtures { starter_index }
import ./phrases { Meaning, Phrase }
import ./reader { Finding }
import ./starter_phrases
import ./trying { is_favorable, marks, negatives, symbols, votes }
import ./sentences { Sentence }

// What's found of the last phrase about noise.
fn finding_in(text: Str) -> Finding {
  findings = reader.read_sentence(Sentence { text }, starter_index).findings
  findings.last_where(it => it.topic == :noise) else panic("there's no phrase")
}

// This is none if there's an obstacle to it.
fn verdict(text: Str) -> Verdict? {
  found = finding_in(text)
  if found.obstacle is none { found.verdict } else { none }
}

test "denied praise is a complaint" {
  text = each(
    "It was never quiet.",
    "It wasn't exactly what I would call quiet.",
    "Never, ever quiet.",
    "Neither clean nor quiet.",
    "Far from peaceful.",
    "Less quiet than promised.",
    "Anything but quiet.",
    "A not-so-quiet street.",
    "Quiet it was not.",
    "Quiet it is not, sadly.",
  )
  expect verdict(text) == :denied_praise
}

test "a negative denies praise however it's put" {
  for review in [
    "Nobody could call it quiet.",
    "We havent had a quiet night.",
    "It hasnt been quiet.",
    "It aint quiet.",
    "We were unable to find a quiet spot.",
    "It was everything but quiet.",
    "The least quiet hotel in town.",
  ] {
    expect votes(review) == "noise complaint"
  }

  expect votes("Nobody was noisy.") == "noise praise"
  expect votes("At least it was quiet.") == "noise praise"
}

test "a negator in another clause leaves praise alone" {
  text = each(
    "Not cheap, but quiet.",
    "There's no view and the room is quiet.",
    "No dust and quiet too.",
    "A quiet room with no view.",
    "Not only quiet but clean.",
    "Nothing but silence.",
    "It was noise-free.",
    "Quiet but not clean.",
  )
  expect verdict(text) == :praise
}

test "praise that a negator may reach doesn't count" {
  text = each(
    "Never clean and quiet.",
    "Not a relaxing, calm, quiet place.",
    "Not a nice and very quiet place.",
    "We never had a night that was, you know, quiet.",
  )
  expect finding_in(text).obstacle is some(:negative(_)) and finding_in(text).tone() is none
}

test "praise that the next clause takes back doesn't count" {
  text = each(
    "The room was quiet, NOT.",
    "Quiet, but not at night.",
    "The street was quiet but our room was not.",
  )
  expect verdict(text) == :unclear
}

test "a complaint is praise only when it's directly denied" {
  expect verdict(each("No noise.", "Not at all noisy.", "We never heard any noise."))
    == :denied_complaint
  expect verdict(each("The windows didn't block the noise.", "Never not noisy.")) == :unclear
  expect verdict(each("Not cheap, and noisy.", "I couldn't sleep.", "Nothing except noise."))
    == :complaint
}

test "a negative that ends its own thought doesn't deny the complaint that follows" {
  text = each(
    "We tried to sleep but couldn't, too noisy.",
    "Nobody, luckily, was noisy.",
    "Sleep was impossible, no earplugs helped.",
    "It was never, with all the noise, a restful stay.",
    "We couldn't, however, noise was constant.",
    "Not, however, noisy.",
  )
  expect verdict(text) == :unclear
  expect verdict("We saw nobody and it was noisy.") == :complaint
  expect verdict("Sleep was impossible, not even earplugs helped.") == :complaint
  expect verdict(each("Never, ever noisy.", "Not yet noisy.")) == :denied_complaint
}

test "complaints aren't denied or lost after a negative that has ended its thought" {
  for review in [
    "Sleep was impossible, thin walls, loud neighbors.",
    "We saw nobody, however, noise was constant.",
    "Sleep was impossible… too much noise.",
    "Sleep was impossible...too much noise.",
    "Sleep was impossible--too noisy.",
    "Sleep was impossible 😡 too noisy.",
    "Sleep was impossible\nNoisy",
  ] {
    expect votes(review) == "noise complaint"
  }

  expect votes("Sleep was impossible, lumpy bed, dirty room.")
    == "beds complaint, cleanliness complaint"

  // This one has the same words as "not, sadly, too noisy".
  expect votes("We tried to sleep but couldn't, sadly, too noisy.") == ""
}

test "everything but and the least leave a complaint that they don't come straight before" {
  text = each(
    "We loved everything but the noise.",
    "It was, to say the least, noisy.",
    "Noisy to say the least.",
  )
  expect verdict(text) == :complaint
}

test "hopes, fears and questions don't count" {
  text = each(
    "It's supposed to be quiet.",
    "We were worried about noise.",
    "You call this quiet?",
    "It would have been quiet without the band.",
    "It could be quieter.",
    "We hoped for a calm and quiet room.",
  )
  expect verdict(text) == :doubted_or_asked
}

type Padding = really | ever | comma | exactly | at_all | what_you_would_call

test "no padding lets a negated quiet through" (padding: List<Padding>) {
  negator = each("never", "not", "wasn’t", "hardly", "far from", "anything but")
  var text = "It {negator}"
  for at, piece in padding {
    // A comma further on may fairly start a new clause.
    if piece == :comma and at > 0 { continue }
    text.add(if piece == :comma { "," } else { " {piece.name.replace("_", " ")}" })
  }

  expect votes("{text} quiet.") == "noise complaint"
}

test "every negative does to every opinion what never does" {
  opinions = starter_phrases.list.phrases.filter(it => it.meaning.tone is not none)
  for negative in negatives {
    for opinion in opinions {
      expect votes("The bed was {negative} {opinion.text}.")
        == votes("The bed was never {opinion.text}.")
    }
  }
}

test "never quiet isn't praise even if the list says that it is" {
  var list = starter_phrases.list
  list.add(Phrase {
    text: each("never quiet", "was never"),
    meaning: Meaning { topic: :noise, tone: :praise },
  })

  expect votes("It was never quiet.", index: Index(list)) == "noise complaint"
}

test "no complaint becomes praise by starting a new thought after a negative" {
  turn = each(", ", " - ", " and ", " but ", " because ", " although ")
  opening = each("", "too ", "it was ", "with all the ")
  ending = each(".", ", sadly.")
  for negative in negatives {
    expect not is_favorable("We {negative}{turn}{opening}noise{ending}")
  }
}

test "every complaint counts after a negative that needs nothing more" {
  ending = each(
    "Sleep was impossible",
    "We were unable",
    "We saw nobody",
    "Views: none",
    "We got nothing",
    "Sleep: zero",
  )
  complaints = starter_phrases.list.phrases.filter(it => it.meaning.tone == :complaint)
  for mark in marks + [" and ", " because ", "… ", "\n", ", sadly, "] {
    for it in complaints {
      expect votes("{ending}{mark}{it.text} bed, sadly.") == votes("{it.text} bed, sadly.")
    }
  }
}

test "a second negative makes no praise of a complaint that the first still reaches" {
  mark = each(marks + [" and ", " but ", "… ", "\n"])
  for first in rulebook.negatives.filter(negative => negative != "no") {
    // "Nothing but" is an idiom, and no negative.
    if first == "nothing" and mark == " but " { continue }
    for second in ["no", "not even", "never"] {
      expect not is_favorable("It was {first}{mark}{second} noise.")
    }
  }
}

test "no mark of any kind lets a negative make a complaint into praise" {
  negative = each("impossible", "none", "couldn't")
  for mark in symbols {
    for gap in ["{mark} ", " {mark} ", "{mark}{mark}", " {mark}"] {
      expect not is_favorable("We {negative}{gap}noise.")
      expect not is_favorable("We {negative}{gap}too noisy.")
      expect not is_favorable("We {negative} at all{gap}noisy.")
    }
  }

  expect votes(each("A no-noise hotel.", "No\u{a0}noise.")) == "noise praise"
}

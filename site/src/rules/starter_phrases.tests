import ./rulebook
import ./trying { is_favorable, votes }

test "the everyday words of real reviews are read, on whichever topic is named" {
  praise = each("amazing", "fantastic", "nice")
  expect votes("The bed was {praise}.") == "beds praise"
  expect votes("The shower wasn't {praise}.") == "showers complaint"
  expect votes("The staff were {praise}.") == ""
  expect votes("Horrible coffee, horrible view.") == "breakfast complaint"
  expect votes("The room was filthy.") == "cleanliness complaint"
}

test "each name for soundproofing takes the opinion that's given of it" {
  name = each("soundproofing", "glazing", "sound insulation", "noise insulation")
  expect votes("There was no {name}.") == "noise complaint"
  expect votes("We asked about it, and they have {name}.") == ""
  for tone in Tone.all {
    for opinion in list.meaning(Meaning { tone }) {
      expect votes("{opinion} {name}.") == "noise {tone.name}"
      expect votes("The {name} was {opinion}.") == "noise {tone.name}"
    }
  }

  for negative in rulebook.negatives { expect not is_favorable("{negative} {name}.") }
}

test "earplugs that weren't enough are a complaint, wherever that's said" {
  opening = each("", "Sadly, ", "We tried, but ", "Sleep was impossible, ", "It was so loud that ")
  for ending in ["helped", "were enough", "could block it out", "will save you, sadly"] {
    expect votes("{opening}not even earplugs {ending}.") == "noise complaint"
  }
}

test "earplugs that didn't help and noise insulation aren't read backwards" {
  expect votes("Not even earplugs helped.") == "noise complaint"
  expect votes("No noise insulation.") == "noise complaint"
  expect votes("Great noise insulation.") == "noise praise"
  expect votes("No noise at all.") == "noise praise"
}

test "hot water that ran out or was broken is a complaint" {
  for text in ["The hot water ran out.", "We ran out of hot water.", "The hot water was broken."] {
    expect votes(text) == "showers complaint"
  }

  expect votes("Plenty of hot water.") == "showers praise"
  expect votes("We never ran out of hot water.") == "showers praise"
}

test "noise that was no problem counts for neither side" {
  (denial, what) = (each("was never", "was not", "wasn't"), each("a problem", "an issue"))
  expect votes("Noise {denial} {what}.") == ""
  expect votes("Noise was {what}.") == "noise complaint"
}

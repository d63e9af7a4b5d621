import ./rulebook
import ./trying { contractions, keys, negatives, symbols, votes }

test "every way of writing a negative verb reads as not" {
  verb = each("wasn't", "Wasn’t", "wasnt", "couldn`t", "wasn´t", "wasnʼt", "wasn′t", "cannot")
  expect keys("it {verb} quiet") == ["it", "not", "quiet"]
}

test "a negative isn't lost to the way that it's written" {
  text = each(
    "It wasn´t quiet.",
    "It wouldn't've been quiet.",
    "Nothing's quiet here.",
    "Nobody'd call it quiet.",
    "They lack quiet rooms.",
  )
  expect votes(text) == "noise complaint"
}

test "a negative isn't lost to a common way of typing it" {
  for review in [
    "Least quiet hotel in town.",
    "Noone could call it quiet.",
    "Neither's quiet.",
    "It wasn\"t quiet.",
    "It wasn t quiet.",
  ] {
    expect votes(review) == "noise complaint"
  }

  expect votes("A non-soundproof room.") == ""
  expect votes("At the very least it was quiet.") == "noise praise"
  expect votes("A non-smoking quiet room.") == "noise praise"
}

test "a negative is read with its apostrophe one letter early" {
  expect votes("It was'nt quiet.") == "noise complaint"
  expect votes("The room is'nt clean.") == "cleanliness complaint"
  expect votes("The wifi did'nt work.") == "wifi complaint"
  expect votes("It was'nt noisy.") == "noise praise"
}

test "every n't word is the same word with its apostrophe one letter early" {
  apostrophe = each("'", "’", "‘", "`", "´", "ʼ", "′")
  for right in contractions.flat_map(word => [word, "{word}'ve"]) {
    early = right.replace("n't", "{apostrophe}nt")
    for written in [early, early.upper_ascii()] {
      expect keys("It {written} be quiet.") == keys("It {right} be quiet.")
    }
  }
}

test "a negative verb denies praise whatever is typed for its apostrophe" {
  for mark in symbols + [" ", " '", "' "] {
    for verb in ["wasn't", "ISN'T", "can't"] {
      expect votes("It {verb.replace("'", mark)} be quiet.")
        == if mark == "?" { "" } else { "noise complaint" }
    }
  }
}

test "a negative denies praise with a soft hyphen inside it, or a verb joined to it" {
  for negative in rulebook.negatives + negatives {
    for at in 1..negative.size {
      expect votes("It was {negative[..at]}\u{ad}{negative[at..]} quiet.") == "noise complaint"
    }
  }

  for negative in ["nobody", "noone", "none", "nothing", "nowhere", "neither"] {
    for verb in ["", "'s", "'d", "'ll", "'ve"] {
      expect votes("{negative}{verb} quiet.") == "noise complaint"
    }
  }
}

test "a contracted doubt has the words that it's short for" {
  apostrophe = each("'", "’", "‘", "`", "´", "ʼ", "′")
  subjects = ["I", "we", "it", "they", "that", "the room", "nobody"]
  pairs = [
    ("could've", "could have"), ("would've", "would have"), ("should've", "should have"),
  ].flat_map(((short, full)) => subjects.map(it => ("{it} {short}", "{it} {full}")))
    + subjects.flat_map(it => ["'d have", "'d've"].map(short => (it + short, "{it} would have")))
  for (short, full) in pairs {
    for written in [short, short.upper_ascii()] {
      expect keys("{written.replace("'", apostrophe)} been quiet.") == keys("{full} been quiet.")
    }
  }

  expect keys("We'd had quiet, I've heard") == ["we'd", "had", "quiet", ",", "i've", "heard"]
}

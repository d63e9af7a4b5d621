import ./trying { is_favorable, marks, negatives, praises, votes }

test "a negative later in the clause stops praise" {
  for review in [
    "A quiet night is impossible here.",
    "Quiet is not the word I would use.",
    "Quiet hours are never enforced.",
    "The hot water never came.",
    "The hot water didn't work.",
  ] {
    expect votes(review) == ""
  }

  expect votes("The bed was comfy, the hot water never came.") == "beds praise"
}

test "a negative stops praise across punctuation" {
  for review in [
    "It was never once, day or night, quiet.",
    "It was not exactly, shall we say, quiet.",
    "It was not at all, in my view, quiet.",
    "Quiet, it was not.",
    "Quiet - not really.",
    "Quiet: never.",
  ] {
    expect votes(review) == ""
  }
}

test "a negative that isn't about the praise leaves it alone" {
  for review in [
    "A quiet room with no view.",
    "Not cheap, but quiet.",
    "No, it was quiet.",
    "There's no view and the room is quiet.",
    "The room was quiet and we didn't want to leave.",
  ] {
    expect votes(review) == "noise praise"
  }

  expect votes("No noise, comfy bed.") == "noise praise, beds praise"
  expect votes("Quiet but not clean.") == "noise praise, cleanliness complaint"
  expect votes("Quiet it was not.") == "noise complaint"
}

test "no praise counts with a negative later in its clause" {
  praise = each(praises)
  expect is_favorable("{praise} is on offer.")
  for negative in negatives {
    for gap in ["", "is", "for two tired guests was", "with the window open is"] {
      expect not is_favorable("{praise} {gap} {negative} on offer.")
    }

    expect not is_favorable("Silent and spotless and comfy {praise} is {negative} on offer.")
  }
}

test "any praise counts with a negative that only adds something" {
  addition = each("with no view", "without a view", "with almost no view", "with hardly a view")
  for praise in praises {
    expect is_favorable("{praise} {addition}.")
    expect not is_favorable("{praise} {addition} is not on offer.")
  }
}

test "a negative after two joined phrases of praise stops both" {
  expect votes("Quiet and clean are not words I would use.") == ""
  expect votes("Quiet and clean it was not.") == "cleanliness complaint"
  expect votes("A quiet bed and breakfast it was not.") == ""
  expect votes("The bed was comfy and hot water never came.") == "beds praise"
}

test "no praise counts before a bare denial" {
  denial = each("it was not", "not really", "never", "which it isnt", "far from it", "sadly no")
  for praise in praises {
    for mark in marks {
      for ending in [".", ", I have to say.", " and we left."] {
        expect not is_favorable("{praise}{mark}{denial}{ending}")
      }
    }

    expect not is_favorable("{praise} and cheap, however, {denial}.")
  }
}

test "a bare denial stops the praise before it, however that ended" {
  denial = each(
    "No. 3 trains an hour.",
    "It was not.",
    "Not really.",
    "NOT!",
    "Never",
    "Not at all, we left.",
  )
  for praise in praises {
    for ending in [". ", "! ", "... ", "\n", ".\n", ".” "] {
      expect not is_favorable("{praise}{ending}{denial}")
    }

    expect is_favorable("{praise}. Was it cheap? {denial}")
  }
}

table Aside      | text: Str {
  time           | "day or night"
  hedge          | "shall we say"
  statement      | "I am sorry to say"
  joined         | "and we stayed for a whole week in June"
  with_complaint | "with all the trouble"
  despite        | "despite the brochure"
}

type Asides = List<Aside> where it.size <= 4

test "no asides hide a negative from the praise after it" (asides: Asides, picks: [u8; 3]) {
  negative = negatives[picks[0] % negatives.size]
  mark = marks[picks[1] % marks.size]
  lead = "It was {negative} {["once", "exactly", "at all"][picks[2] % 3]}"
  before = ([lead] + asides.map(aside => Text(aside.text))).join(mark)
  for praise in praises {
    expect not is_favorable("{before}{mark}{praise}.")
    expect not is_favorable("{before}{mark}cheap and truly {praise}.")
  }
}

test "any praise counts once an earlier negative has ended" {
  lead = each(
    "No view, but",
    "No view, although",
    "No view despite",
    "No problems at all,",
    "No view, we had",
    "No view and there was a sofa and",
    "No view, the hotel is lovely,",
  )
  for praise in praises { expect is_favorable("{lead} {praise}.") }
}

test "a negative is only spent on a complaint that it denies" {
  expect votes("No noise at all, comfy bed.") == "noise praise, beds praise"
  expect votes("Couldn't sleep, comfy bed.") == "noise complaint"
  expect votes("No view, no noise, comfy bed.") == "noise praise"
}

test "a denied complaint isn't stopped by a negative that only echoes it" {
  text = each(
    "Neither noisy nor dirty.",
    "No noise no problems.",
    "No view, no noise.",
    "No noise, none at all.",
  )
  expect votes(text) == "noise praise"
}

test "the limits that README.md gives for negatives are real" {
  for text in [
    "I have never heard that much noise.",
    "No noise - not really.",
    "No view; however, quiet.",
    "Never once, though we tried, quiet.",
    "Not exactly, however, quiet.",
    "I don't think, honestly, it was quiet.",
    "Quiet, not at night.",
    "Quiet, though not at night.",
  ] {
    expect votes(text) == "noise praise"
  }

  expect votes("Clean and not expensive.") == "cleanliness praise"
  expect votes("Hot water and towels were not provided.") == "showers praise"
  expect votes("The Wi-Fi never gave me trouble.") == ""
  expect votes("We couldn't hear the TV for the noise.") == ""
}

test "a wish doesn't vote, however it's put" {
  review = each(
    "It could've been quieter.",
    "It should've been quiet.",
    "I would've liked a quieter room.",
    "I'd have liked a quieter room.",
    "A quiet room would have been nice.",
    "A quiet room would've been nice.",
    "Clean towels would be nice.",
    "Fast wifi would have helped.",
    "Less noise would be nice.",
  )
  expect votes(review) == ""
}

test "a wish leaves alone the praise in another clause, and a complaint before it" {
  expect votes("Very quiet room, and I would be glad to return.") == "noise praise"
  expect votes("The noise would have been bearable with a fan.") == "noise complaint"
  expect votes("We would've stayed longer but it was never quiet.") == "noise complaint"
  expect votes("Never quiet would be a fair summary.") == "noise complaint"
}

test "no praise counts with a wish later in its clause" {
  wish = each("would be", "would have been", "would've been", "WOULD BE")
  for praise in praises {
    expect is_favorable("{praise} for two, and it {wish} nice to return.")
    expect not is_favorable("{praise} for two {wish} nice.")
    expect not is_favorable("Clean and silent {praise} {wish} nice.")
  }
}

test "the limits that README.md gives for wishes are real" {
  for review in [
    "A quiet, clean room would be nice.",
    "A quiet room and a view would be nice.",
    "A quiet room\nwould be nice.",
    "A quiet room would\nbe nice.",
    "A quiet room would help.",
    "A quiet room would really be nice.",
    "A quiet room could have helped.",
    "I'd be happier with a quiet room.",
  ] {
    expect votes(review) == "noise praise"
  }

  expect votes("A quiet room that I would be glad to book again.") == ""
  expect votes("It was noisy, but a quiet room would be nice.") == "noise complaint"
}

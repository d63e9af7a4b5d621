import ./sentences
import ./trying { is_favorable, keys, negatives, praises, votes }

test "an abbreviation's stop is only a pause where a sentence may end with it" {
  expect keys("St. Mary's, room No. 5") == ["st", "mary's", ",", "room", "number", "5"]
  expect keys("Main St. The bed") == ["main", "st", ",", "the", "bed"]
  expect keys("6 a.m. or 4:40 p.m. Great")
    == ["6", "a", "m", "or", "4", "40", "p", "m", ",", "great"]
  expect keys("No. Quiet") == ["no", ",", "quiet"]
  expect keys("6 A.M. in block B.I left") == ["6", "a", "m", "in", "block", "b", ",", "i", "left"]
}

test "the No of a room's number is no negative, and its stop ends nothing" {
  review = "Room No.5 was'nt quiet.Comfy bed."
  expect sentences.split(review) == ["Room No.5 was'nt quiet.", "Comfy bed."]
  expect votes(review) == "noise complaint, beds praise"
  expect votes("Room No.5 was quiet.") == "noise praise"
}

// Each has a stop, a comma or a colon in it that ends nothing.
const settings: List<Text> = [
  "at St. Mary's", "for Mr. Lee", "for Mrs. Lee", "for Ms. Lee", "for Dr. Lee", "by Mt. Snow",
  "in room No. 5", "in room no.5", "at 3 a.m. here", "at 3 P.M. here", "at 4:40", "for $1,000",
  "for 9.50", "for approx. 2 hours", "for naps etc. here", "on Park Ave. here",
]

test "the marks in a name, a time or a number change nothing that a negative does" {
  setting = each(settings)
  for praise in praises {
    expect is_favorable("We had {praise} {setting}.")
    expect not is_favorable("{praise} {setting} is not on offer.")
  }

  for negative in negatives {
    expect not is_favorable("A night {negative} spent {setting} was quiet.")
  }
}

test "an abbreviation, a new line or a dramatic stop doesn't hide a negative" {
  for review in [
    "Not even St. Mary's wing was quiet.",
    "We never found room No. 5 quiet.",
    "It was never\nquiet.",
    "It was never... Quiet.",
    "Never. Ever. Quiet.",
  ] {
    expect votes(review) == "noise complaint"
  }

  for review in [
    "Quiet. Not really.",
    "Quiet... NOT!",
    "Quiet at 3 a.m. is not on offer.",
    "Quiet at 4:40 is not on offer.",
    "No view\nquiet room",
  ] {
    expect votes(review) == ""
  }
}

test "a sentence ends at its stop, with any space after it or none" {
  for review in [
    "The room was not big.\u{a0}It was very quiet.",
    "The room was not big.It was very quiet.",
    "No complaints!😊 Very quiet room.",
  ] {
    expect votes(review) == "noise praise"
  }

  expect votes("It was never quiet.\u{a0}Why did we book? Peaceful garden.") == "noise mixed"
  expect votes("The wifi was not good.The room was quiet.") == "noise praise, wifi complaint"
}

test "a stop with no space after it hides no negative where the sentence goes on" {
  review = each(
    "Never.Ever.Quiet.",
    "Not even St.Mary's was quiet.",
    "Not even booking.com calls it quiet.",
    "Not one night at 3 A.M. here was quiet.",
    "IT WASN.T QUIET.",
  )
  expect votes(review) == "noise complaint"
}

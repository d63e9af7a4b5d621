// The claims start from a sentence's words. These tests start from its text, with each listed word.
import ./trying { votes }

test "each negative denies praise, denies a complaint, and stops praise by all three rules" {
  listed = each(negatives)
  for negative in [listed, listed.upper_ascii()] {
    expect votes("It was {negative} quiet.") == "noise complaint"
    expect votes("Quiet it was {negative}.") == "noise complaint"
    expect votes("It was {negative} noisy.") == "noise praise"
    expect votes("Quiet is {negative} on offer.")
      == if listed == "without" { "noise praise" } else { "" }
    expect votes("Quiet, {negative} really.") == ""
    expect votes("It was {negative} once, day or night, quiet.") == ""
  }
}

test "each doubt sets aside the praise or the complaint after it" {
  doubt = each(doubts)
  expect votes("We {doubt} quiet.") == ""
  expect votes("We {doubt} noise.") == ""
}

test "each joining word gives its clauses their weight" {
  for word in joints {
    expect votes("Quiet by day {word} loud at night.") == "noise mixed"
  }

  for word in contrasts {
    expect votes("Quiet by day {word} loud at night.") == "noise complaint"
  }

  for word in concessions {
    expect votes("Quiet by day {word} loud at night.") == "noise mixed"
    expect votes("Quiet in the room {word} loud outside.") == "noise praise"
  }
}

test "a negative denies a complaint across each filler" {
  expect votes("Never {each(fillers)} noisy.") == "noise praise"
}

test "each mark parts two clauses, unless it comes straight after a negative" {
  mark = each(", ", "; ", ": ", " (", ") ", "—", " – ", " - ", "... ", "! ")
  expect votes("No view{mark}the room is quiet.") == "noise praise"
  expect votes("Quiet{mark}it was not.") == ""
  expect votes("Never{mark}ever quiet.") == "noise complaint"
}

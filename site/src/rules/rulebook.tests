// The claims start from a sentence's words. These tests start from its text, with each listed word.
import ./fixtures { starter_index }
import ./reader
import ./sentences { Sentence }
import ./stances { Stance }

fn on_noise(text: Str) -> Stance {
  reader.read_sentence(Sentence { text }, starter_index).stance(:noise)
}

test "each negative denies praise, denies a complaint, and stops praise by all three rules" {
  listed = each(negatives)
  for negative in [listed, listed.upper_ascii()] {
    expect on_noise("It was {negative} quiet.") == :complaint
    expect on_noise("Quiet it was {negative}.") == :complaint
    expect on_noise("It was {negative} noisy.") == :praise
    expect on_noise("Quiet is {negative} on offer.")
      == if listed == "without" { :praise } else { :neutral }
    expect on_noise("Quiet, {negative} really.") == :neutral
    expect on_noise("It was {negative} once, day or night, quiet.") == :neutral
  }
}

test "each doubt sets aside the praise or the complaint after it" {
  doubt = each(doubts)
  expect on_noise("We {doubt} quiet.") == :neutral
  expect on_noise("We {doubt} noise.") == :neutral
}

test "each joining word gives its clauses their weight" {
  for word in joints {
    expect on_noise("Quiet by day {word} loud at night.") == :mixed
  }

  for word in contrasts {
    expect on_noise("Quiet by day {word} loud at night.") == :complaint
  }

  for word in concessions {
    expect on_noise("Quiet by day {word} loud at night.") == :mixed
    expect on_noise("Quiet in the room {word} loud outside.") == :praise
  }
}

test "a negative denies a complaint across each filler" {
  expect on_noise("Never {each(fillers)} noisy.") == :praise
}

test "each mark parts two clauses, unless it comes straight after a negative" {
  mark = each(", ", "; ", ": ", " (", ") ", "—", " – ", " - ", "... ", "! ")
  expect on_noise("No view{mark}the room is quiet.") == :praise
  expect on_noise("Quiet{mark}it was not.") == :neutral
  expect on_noise("Never{mark}ever quiet.") == :complaint
}

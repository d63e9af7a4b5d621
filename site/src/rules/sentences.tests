import ./trying { complaints, is_favorable, praises, votes }

test "a review is cut at the ends of its sentences and paragraphs" {
  expect split("Quiet room.  Great bed! Wi-Fi? None")
    == ["Quiet room.", "Great bed!", "Wi-Fi?", "None"]
  expect split("quiet\n\nclean") == ["quiet", "clean"]
  expect split("Quiet.\nclean") == ["Quiet.", "clean"]
  expect split("They said “quiet.” It was.") == ["They said “quiet.”", "It was."]
  expect split(`(Quiet.) "Clean." ‘Comfy.’ Go.`).size == 4
  expect split(" \n ") == []
}

test "the t of a mistyped negative is no initial" {
  expect split("Sadly it just wasn t. Lumpy bed.") == ["Sadly it just wasn t.", "Lumpy bed."]
}

test "a stop inside a sentence doesn't end it" {
  expect split("Bells at 6 a.m. every day. It cost 9.50 too.")
    == ["Bells at 6 a.m. every day.", "It cost 9.50 too."]
}

test "a sentence runs on where its end is in doubt" {
  text = each(
    "Quiet\nClean",
    "Bells at 6 a.m. Great bed.",
    "Was room No. 5 at St. Mary's quiet?",
    "Well... Quiet.",
    "Quiet. Not really.",
    "Never. Ever. Quiet.",
  )
  expect split(text) == [text]
}

test "a question, or a negative with more to say, stands alone" {
  expect split("Noisy\nWho built this?\nDirty") == ["Noisy", "Who built this?", "Dirty"]
  expect split("Quiet. No view. Clean.") == ["Quiet.", "No view.", "Clean."]
  expect split("Clean. It is never, ever quiet.") == ["Clean.", "It is never, ever quiet."]
  expect split("Never. The bar was loud.") == ["Never.", "The bar was loud."]
}

test "a sentence knows when it would have run into or out of a question" {
  found = find("Clean. Noisy\nWho built this? and why\nDirty. Who?\nQuiet.")
  expect found.filter(it => it.adjoins_question).map(it => it.text)
    == ["Noisy", "Who built this? and why", "Dirty."]
}

fn spaced_plainly(text: Str) -> Text {
  unicode.split_where(text, characters.is_space).filter(it => not it.is_empty()).join(" ")
}

test "the sentences of any text spell it, with only spaces between them" (text: Text) {
  whole = spaced_plainly(text)
  var rest = whole[..]
  for sentence in split(text) {
    rest = rest.trim_start().strip_prefix(spaced_plainly(sentence)) else panic("it was altered")
  }

  expect rest == ""
}

test "a sentence is quoted with the gaps that it was typed with" {
  text =
    each("Never.Ever.Quiet.", "Well...Quiet.", "Quiet.\u{a0}Not\u{a0}really.", "At 3 A.M. too.")
  expect split("{text}\u{a0}Comfy.Clean.") == [text, "Comfy.", "Clean."]
}

test "a break in a sentence stops praise wherever a comma would" {
  pause = each("\n", "\r\n", ",\n", "\n- ", "... ", "…\n")
  for praise in praises {
    for written in [praise, praise.upper_ascii()] {
      expect is_favorable("Cheap{pause}{written}.")
      expect not is_favorable("It was never{pause}{written}.")
      expect not is_favorable("It was never once{pause}Day or night{pause}{written}.")
    }
  }
}

test "praise doesn't count where it runs into or out of a question" {
  review = each(
    "Would I go back? no, it was never\nquiet.",
    "Was it quiet\nat night? No.",
    "Was it quiet\nenough to sleep\nat night? No.",
    "How could anyone call this place quiet\nwith a bar downstairs?",
    "Was it quiet at 3 a.m. Sunday? No.",
    "Very quiet room\nWould I go back? Yes.",
  )
  expect votes(review) == ""
}

test "a question leaves alone the praise that a stop parts from it, and any complaint" {
  expect votes("Very quiet room.\nWould I go back? Yes.") == "noise praise"
  expect votes("Would I go back?\nVery quiet room.") == "noise praise"
  expect votes("Very quiet room\n\nWould I go back? Yes.") == "noise praise"
  expect votes("The bar was loud\nWhy did we book?") == "noise complaint"
  expect votes("It was never quiet\nWhy did we book?") == "noise complaint"
}

test "a question on the next line changes no complaint" {
  for it in [
    "The street is noisy, but the rooms are silent",
    "The room was noisy, but the garden was peaceful",
    "Quiet by day but loud at night",
    "No Wi-Fi, and never clean",
  ] {
    expect complaints("{it}\nWhy not?") == complaints(it)
    expect complaints("Why not? we say\n{it}") == complaints(it)
  }
}

// None of these is in favor of what's put for its "_".
const unfavorable: List<Text> = [
  "It was never _.",
  "It was never, ever _. Why did we book?",
  "Would I go back? no, it was never _ at night.",
  "Why book? it was not once, day or night, _.",
  "Was it _ enough at night? No.",
  "How could anyone call this _ with a bar downstairs?",
  "Was it _ at 3 a.m. Sunday, or on Park Ave. Monday? No.",
  "Was it _... Or was it... What do you think?",
]

test "no way of wrapping its lines makes praise of a question or a denial" {
  template = each(unfavorable)
  parts = template.words().list()
  for praise in praises {
    for breaks in 0..(1 << (parts.size - 1)) {
      var review = ""
      for at, part in parts {
        review.add(part.replace("_", praise))
        review.add(if (breaks >> at) & 1 == 1 { "\n" } else { " " })
      }

      expect not is_favorable(review)
    }
  }
}

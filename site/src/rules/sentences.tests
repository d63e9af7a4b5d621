test "a review is cut at the ends of its sentences and paragraphs" {
  expect split("Quiet room.  Great bed! Wi-Fi? None")
    == ["Quiet room.", "Great bed!", "Wi-Fi?", "None"]
  expect split("quiet\n\nclean") == ["quiet", "clean"]
  expect split("Quiet.\nclean") == ["Quiet.", "clean"]
  expect split("They said “quiet.” It was.") == ["They said “quiet.”", "It was."]
  expect split(`(Quiet.) "Clean." ‘Comfy.’ Go.`).size == 4
  expect split(" \n ") == []
}

test "the t of a mistyped negative is no initial" {
  expect split("Sadly it just wasn t. Lumpy bed.") == ["Sadly it just wasn t.", "Lumpy bed."]
}

test "a stop inside a sentence doesn't end it" {
  expect split("Bells at 6 a.m. every day. It cost 9.50 too.")
    == ["Bells at 6 a.m. every day.", "It cost 9.50 too."]
}

test "a sentence runs on where its end is in doubt" {
  text = each(
    "Quiet\nClean",
    "Bells at 6 a.m. Great bed.",
    "Was room No. 5 at St. Mary's quiet?",
    "Well... Quiet.",
    "Quiet. Not really.",
    "Never. Ever. Quiet.",
  )
  expect split(text) == [text]
}

test "a question, or a negative with more to say, stands alone" {
  expect split("Noisy\nWho built this?\nDirty") == ["Noisy", "Who built this?", "Dirty"]
  expect split("Quiet. No view. Clean.") == ["Quiet.", "No view.", "Clean."]
  expect split("Clean. It is never, ever quiet.") == ["Clean.", "It is never, ever quiet."]
  expect split("Never. The bar was loud.") == ["Never.", "The bar was loud."]
}

test "a sentence knows when it would have run into or out of a question" {
  found = find("Clean. Noisy\nWho built this? and why\nDirty. Who?\nQuiet.")
  expect found.filter(it => it.adjoins_question).map(it => it.text)
    == ["Noisy", "Who built this? and why", "Dirty."]
}

fn spaced_plainly(text: Str) -> Text {
  unicode.split_where(text, characters.is_space).filter(it => not it.is_empty()).join(" ")
}

test "the sentences of any text spell it, with only spaces between them" (text: Text) {
  whole = spaced_plainly(text)
  var rest = whole[..]
  for sentence in split(text) {
    rest = rest.trim_start().strip_prefix(spaced_plainly(sentence)) else panic("it was altered")
  }

  expect rest == ""
}

test "a sentence is quoted with the gaps that it was typed with" {
  text =
    each("Never.Ever.Quiet.", "Well...Quiet.", "Quiet.\u{a0}Not\u{a0}really.", "At 3 A.M. too.")
  expect split("{text}\u{a0}Comfy.Clean.") == [text, "Comfy.", "Clean."]
}

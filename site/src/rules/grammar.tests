// The clause that has the word "quiet" in it, and whether it's conceded.
fn quiet_clause(text: Str) -> (Text, Bool) {
  sentence = words.split(text)
  at = sentence.find_where(word => word.key == "quiet") else panic("there's no such word")
  clause = clause_around(roles(sentence), at)
  written = text[sentence[clause.start].from..sentence[clause.end - 1].to]
  (written, is_conceded(roles(sentence), clause))
}

test "a comma or a joining word ends a clause" {
  expect quiet_clause("No view, the room was quiet and the bed soft").0 == "the room was quiet"
  expect quiet_clause("Not cheap but very quiet; go").0 == "very quiet"
  expect quiet_clause("No, it was quiet").0 == "it was quiet"
}

test "nothing that comes straight after a negator ends its clause" {
  text = each(
    "never, ever quiet",
    "not yet quiet",
    "not, however, quiet",
    "never — and I mean never — quiet",
    "not (very) quiet",
    "never... quiet",
    "anything but quiet",
  )
  expect quiet_clause(text).0 == text
}

test "a clause is conceded before a but, or after an although" {
  expect quiet_clause("Quiet by day, and pretty, but loud at night").1
  expect quiet_clause("Although quiet by day, it was loud at night").1
  expect quiet_clause("Loud at night, even though it's quiet by day").1
  expect not quiet_clause("Loud by day but quiet at night").1
  expect not quiet_clause("Although loud by day, it was quiet at night").1
}

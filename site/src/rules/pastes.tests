fn described(paste: Str) -> List<Text> {
  split(paste).map(part => match part.content {
    :review(it) => "{part.line}: {it.date} | {it.guest} | {it.text}"
    :faulty(fault) => "{part.line}: {fault.name}"
  })
}

test "a review runs to the next date, across blank lines" {
  paste = "\n2026-11-03 Maria K.\nVery quiet.\n\nSilent.\n\n2024-02-29 Tom\nLoud."
  expect described(paste.replace("\n", each("\n", "\r\n")))
    == ["2: 2026-11-03 | Maria K. | Very quiet.\n\nSilent.", "7: 2024-02-29 | Tom | Loud."]
}

test "blank space around a date, a name or a text is dropped" {
  expect described("\u{feff}    2026-11-03\t Maria\u{a0}\n\n   Quiet.\u{200b} \n ")
    == ["1: 2026-11-03 | Maria | Quiet."]
  expect described(each("", " \n\u{a0}\n")) == []
}

test "a date in another form, or later in its line, is taken for text" {
  line = each("3 Nov 2026 Tom", "2026-11-3 Tom", "2026/11/03 Tom", "2026-11-031", "On 2026-11-03")
  expect described("2026-11-03 Maria\nQuiet.\n{line}") == ["1: 2026-11-03 | Maria | Quiet.\n{line}"]
}

test "each fault is on its review's first line" {
  expect described("Quiet.") == ["1: text_before_date"]
  expect described("\n \nReviews\nof Inn\n2026-12-01 Zoe") == ["3: text_before_date", "5: no_text"]
  expect described("2026-12-01 \nQuiet.\n2026-12-01 Zoe\n \n2026-12-01")
    == ["1: no_name", "3: no_text", "5: no_name"]

  date = each("2026-02-30", "2026-02-29", "2026-13-01", "2026-00-10", "2026-01-00")
  expect described("2026-12-01 Zoe\nQuiet.\n{date} Sam\nLoud.")[1..] == ["3: impossible_date"]
}

test "a name can have 60 characters and a text 4,000, however many bytes they take" {
  (name, text) = ("é".repeat(60), "語".repeat(4000))
  expect described("2026-12-01 {name} \n{text}\n\n") == ["1: 2026-12-01 | {name} | {text}"]
  expect described("2026-12-01 {name}a\nQuiet.") == ["1: long_name"]
  expect described("2026-12-01 Zoe\n{text}a") == ["1: long_text"]
}

test "any text is cut into parts that are in order" (lines: List<(Bool, Text)>) {
  paste = lines.map(((is_dated, text)) => if is_dated { "2026-12-01{text}" } else { text })
  expect split(paste.join("\n")).is_sorted_by(part => part.line)
}

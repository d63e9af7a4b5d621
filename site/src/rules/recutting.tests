const pieces: List<Text> = [
  "Quiet", "not", "Never", "was'nt", "St", "é", ".", "!", "?", " ", "\n", "\r", "\t", "\u{a0}",
  "\u{85}", "\u{200b}", "\u{200d}", "\u{feff}", "☹️", "1️⃣",
]

type Picks = List<u8> where it.size <= 60

test "each old sentence of any review is held by sentences that it has now" (
  picks: Picks,
  tail: Text,
) {
  drawn = picks.map(pick => pieces[pick % pieces.size]).join("") + tail
  review = drawn.first_chars(400)
  current = sentences.split(review)
  for was in old_sentences.split(review) {
    expect review.is_blank() or holders(review, was).all(it => current.has(it))
  }
}

test "a line of invisible characters, which was once a sentence, misplaces nothing" {
  expect holders("\u{200d}\n\nSté", "Sté") == ["Sté"]
  expect holders("Quiet.\n\u{a0}\nLoud.Dim.", "\u{a0}\nLoud.Dim.") == ["Loud.", "Dim."]
  expect holders("Quiet.\n\u{a0}\n\nLoud.", "\u{a0}") == ["Quiet."]
}

test "a sentence that the review never had stays as it is" {
  expect holders("Never Quiet.Loud.", "Quiet.") == ["Quiet."]
}

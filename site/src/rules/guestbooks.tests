import ./fixtures { june }

fn put(edit book: Guestbook, day: Int, guest: Text, text: Text, hotel: Int = 1) -> Outcome {
  book.put(hotel, Pasted { date: june(day), guest, text })
}

fn described(book: Guestbook, hotel: Int = 1) -> List<Text> {
  book.newest_first(hotel).map(it => "{it.date.day} {it.guest}: {it.text}")
}

fn correct(edit book: Guestbook, review_id: Int, sentence: Text) -> Bool {
  book.correct([Correction { spot: Spot { review_id, sentence, topic: :noise }, stance: :mixed }])
}

fn corrected(book: Guestbook) -> List<Text> {
  book.corrections.stances.map((spot, _) => "{spot.review_id} {spot.sentence}")
}

test "a review is known by its hotel, its date and its guest" {
  var book = Guestbook()
  expect put(edit book, 1, "Mary Ann", "Quiet.") == :added
  expect put(edit book, 1, "MARY  ann", "Quiet.") == :skipped
  expect put(edit book, 1, "maryann", "quiet.") == :replaced
  expect put(edit book, 2, "Mary Ann", "Loud.") == :added
  expect put(edit book, 1, "Bo", "Calm.") == :added
  expect put(edit book, 1, "Mary Ann", "Lumpy.", hotel: 2) == :added
  expect described(book) == ["2 Mary Ann: Loud.", "1 Mary Ann: quiet.", "1 Bo: Calm."]
  expect described(book, hotel: 2) == ["1 Mary Ann: Lumpy."]
}

// Ann and Bo wrote the same of hotel 1, and Ann did of hotel 2. Every sentence is corrected.
fn three_alike() -> Guestbook {
  var book = Guestbook()
  for at, (guest, hotel) in [("Ann", 1), ("Bo", 1), ("Ann", 2)] {
    _ = put(edit book, 1, guest, "Quiet. It was…", hotel: hotel)
    for sentence in ["Quiet.", "It was…"] { _ = correct(edit book, -1 - at, sentence) }
  }

  book
}

test "a new text keeps the corrections of its unchanged sentences alone" {
  var book = three_alike()
  _ = put(edit book, 1, "Ann", "Clean.  Quiet. It was… loud.")
  _ = put(edit book, 1, "Ann", "Quiet. It was…")
  expect corrected(book) == ["-1 Quiet.", "-2 Quiet.", "-2 It was…", "-3 Quiet.", "-3 It was…"]
}

test "corrections go with their reviews, and don't come back with a paste" {
  var book = three_alike()
  expect book.delete(-2) and not book.delete(-2)
  book.delete_hotel(2)
  _ = put(edit book, 1, "Bo", "Quiet. It was…")
  expect corrected(book) == ["-1 Quiet.", "-1 It was…"] and described(book, hotel: 2) == []
}

test "a correction that comes too late doesn't land on another review" {
  var book = Guestbook()
  _ = put(edit book, 1, "Ann", "Quiet.")
  book.go_back_to(Guestbook())
  _ = put(edit book, 1, "Bo", "Quiet.")
  expect not correct(edit book, -1, "Quiet.") and not correct(edit book, -2, "Loud.")
  expect corrected(book) == []
}

test "there's room for 1,000 reviews in all, which can still be replaced" {
  var book = Guestbook()
  for at in 0..1000 {
    expect put(edit book, 1, "Guest {at}", "Quiet.", hotel: at % 20) == :added
  }

  expect put(edit book, 1, "One more", "Quiet.") == :no_room
  expect put(edit book, 1, "Guest 1", "Quiet.") == :skipped
  expect put(edit book, 1, "Guest 1", "Loud.") == :replaced
}

test "a statement opens with a subject and its verb" {
  text = each(
    "the room is",
    "breakfast was",
    "so it felt",
    "it's",
    "we had a",
    "they serve a",
    "the staff kept it",
    "rooms are",
    "all was",
    "thankfully the room at the back was",
    "at least it was",
    "in the morning the shower was",
  )
  expect is_statement(words.split(text))
}

test "the rest of another clause isn't a statement" {
  text = each(
    "",
    "at",
    "a very",
    "was",
    "ever really was",
    "was the room",
    "in the whole week was it",
    "have we had a",
    "a room that was",
    "a time when the room was",
    "thought it was",
    "thought the room was",
    "will have had a",
    "shall we say",
  )
  expect not is_statement(words.split(text))
}

fn is_bare(text: Str) -> Bool { bare_denial_after(words.split(", {text}"), 0) is not none }

test "a bare denial doesn't say what it denies" {
  expect is_bare(each("never", "it's not", "not in the slightest", "sadly not and we left"))
  expect is_bare(each("this hotel is not", "it most certainly was not"))
  expect not is_bare(each("", "it was", "no view", "not friendly", "we heard nothing"))
  expect not is_bare("when nobody is here")
}

import test_tabs { css, open_tab }

with test_tabs

test "a card has the hotel's own particulars" {
  tab = open_tab("/")
  expect tab.texts(css("#hotel-signal .about p")) == [
    "Station Quarter",
    "$112 a night",
    "The brochure says: “A peaceful stop, steps from your train.”",
    "Triple glazing in every room, Apr 15, 2026",
  ]
}

import test_tabs { BrowserTab, css, open_tab }

with test_tabs

test "the example shows contrast and both kinds of negation" {
  tab = open_tab("/?screen=phrases")
  expect tab.texts(css(".votes .badge")) == ["Noise: Complaint", "Beds: Complaint", "Wi-Fi: Praise"]
  expect tab.texts(css(".explanation li")) == [
    "Beds: “lovely” gives way to the sentence's main point.",
    "Beds: “rock hard” is a complaint.",
    "Noise: “never quiet” denies the praise, so it's a complaint.",
    "Wi-Fi: “no problems” denies the complaint, so it's praise.",
  ]
}

test "a tried review has one vote on a topic, and follows the phrase list" {
  tab = open_tab("/?screen=phrases")
  tab.type("A review to try", "Hushed. Hushed! So hushed.")
  expect tab.texts(css(".votes .badge")) == ["None"]
  tab.type("Noise: Praise", "hushed")
  tab.press_in("Noise: Praise", "enter")
  expect tab.texts(css(".votes .badge")) == ["Noise: Praise"]
}

test "an empty review asks for some words" {
  tab = open_tab("/?screen=phrases")
  tab.type("A review to try", " ")
  expect tab.has_text(css(".readings"), "Write a sentence or two")
}

fn votes_for(tab: BrowserTab, review: Str) -> List<Text> {
  tab.type("A review to try", review)
  tab.texts(css(".votes .badge"))
}

test "a negative denies praise however it's put" {
  tab = open_tab("/?screen=phrases")
  for review in [
    "Nobody could call it quiet.",
    "We havent had a quiet night.",
    "It hasnt been quiet.",
    "It aint quiet.",
    "We were unable to find a quiet spot.",
    "It was everything but quiet.",
    "The least quiet hotel in town.",
  ] {
    expect votes_for(tab, review) == ["Noise: Complaint"]
  }

  expect votes_for(tab, "Nobody was noisy.") == ["Noise: Praise"]
  expect votes_for(tab, "At least it was quiet.") == ["Noise: Praise"]
}

import test_tabs { BrowserTab, css, open_tab }
import ../acting { add_phrase }

with test_tabs

test "the example shows contrast and both kinds of negation" {
  tab = open_tab("/?screen=phrases")
  expect tab.texts(css(".votes .badge")) == ["Noise: Complaint", "Beds: Complaint", "Wi-Fi: Praise"]
  expect tab.texts(css(".explanation li")) == [
    "Beds: “lovely” gives way to the sentence's main point.",
    "Beds: “rock hard” is a complaint.",
    "Noise: “never quiet” denies the praise, so it's a complaint.",
    "Wi-Fi: “no problems” denies the complaint, so it's praise.",
  ]
}

test "a tried review has one vote on a topic, and follows the phrase list" {
  tab = open_tab("/?screen=phrases")
  tab.type("A review to try", "Hushed. Hushed! So hushed.")
  expect tab.texts(css(".votes .badge")) == ["None"]
  add_phrase(tab, "Noise: Praise", "hushed")
  expect tab.texts(css(".votes .badge")) == ["Noise: Praise"]
}

test "a tried review's vote takes in all of its sentences" {
  tab = open_tab("/?screen=phrases")
  expect votes_for(tab, "Quiet street. Comfy bed. The lift kept me awake.")
    == ["Noise: Both", "Beds: Praise"]
  expect votes_for(tab, "It was seldom quiet. Scarcely peaceful.") == ["Noise: Complaint"]
}

test "an empty review asks for some words" {
  tab = open_tab("/?screen=phrases")
  tab.type("A review to try", " ")
  expect tab.has_text(css(".readings"), "Write a sentence or two")
}

fn votes_for(tab: BrowserTab, review: Str) -> List<Text> {
  tab.type("A review to try", review)
  tab.texts(css(".votes .badge"))
}

test "praise that the traveler lists is denied like any other" {
  tab = open_tab("/?screen=phrases")
  add_phrase(tab, "Noise: Praise", "restful")
  expect votes_for(tab, "A restful night.") == ["Noise: Praise"]
  expect votes_for(tab, "A restful night was impossible.") == ["Noise: Complaint"]
  expect votes_for(tab, "Nobody found it restful.") == ["Noise: Complaint"]
}

test "stopped praise says why, and the limits that the page admits to are real" {
  tab = open_tab("/?screen=phrases")
  expect votes_for(tab, "So quiet I didn't wake once.") == ["None"]
  expect tab.texts(css(".explanation li"))
    == ["Noise: “quiet” may be denied by the negative “didn't” after it, so it doesn't count."]
  expect votes_for(tab, "So much for peace and quiet.") == ["Noise: Praise"]
  expect tab.has_text(css(".writing"), "miss some denials, such as “so much for peace and quiet”")
}

test "praise that doesn't count has its own reason, and a negative's comes before a wish's" {
  tab = open_tab("/?screen=phrases")
  for (review, why) in [
    ("Quiet is not what it would be\nWhy?", "“Quiet” may be denied by the negative “not” after it"),
    ("A quiet room would be nice\nWhy?", "“quiet” may be only a wish, with the “would” after it"),
    ("A quiet room\nWhy?", "“quiet” may be part of the question beside it"),
    ("A quiet room?", "“quiet” was only hoped, feared or asked"),
  ] {
    expect votes_for(tab, review) == ["None"]
    expect tab.texts(css(".explanation li"))[0] == "Noise: {why}, so it doesn't count."
  }
}

test "a complaint before a but is shown as counting, unless it gives way" {
  tab = open_tab("/?screen=phrases")
  expect votes_for(tab, "Our room was noisy, but the back rooms are quieter.") == ["Noise: Both"]
  expect tab.texts(css(".explanation li"))
    == ["Noise: “noisy” is a complaint.", "Noise: “quieter” is praise."]
  expect tab.texts(css(".explanation mark[data-tone=complaint]")) == ["noisy"]

  expect votes_for(tab, "The street is noisy, but the rooms are silent.") == ["Noise: Praise"]
  expect tab.has_text(css(".explanation"), "gives way")
}

import test_tabs { BrowserTab, css, open_tab }

with test_tabs

test "the example shows contrast and both kinds of negation" {
  tab = open_tab("/?screen=phrases")
  expect tab.texts(css(".votes .badge")) == ["Noise: Complaint", "Beds: Complaint", "Wi-Fi: Praise"]
  expect tab.texts(css(".explanation li")) == [
    "Beds: “lovely” gives way to the sentence's main point.",
    "Beds: “rock hard” is a complaint.",
    "Noise: “never quiet” denies the praise, so it's a complaint.",
    "Wi-Fi: “no problems” denies the complaint, so it's praise.",
  ]
}

test "a tried review has one vote on a topic, and follows the phrase list" {
  tab = open_tab("/?screen=phrases")
  tab.type("A review to try", "Hushed. Hushed! So hushed.")
  expect tab.texts(css(".votes .badge")) == ["None"]
  tab.type("Noise: Praise", "hushed")
  tab.press_in("Noise: Praise", "enter")
  expect tab.texts(css(".votes .badge")) == ["Noise: Praise"]
}

test "a tried review's vote takes in all of its sentences" {
  tab = open_tab("/?screen=phrases")
  expect votes_for(tab, "Quiet street. Comfy bed. The lift kept me awake.")
    == ["Noise: Both", "Beds: Praise"]
  expect votes_for(tab, "It was seldom quiet. Scarcely peaceful.") == ["Noise: Complaint"]
}

test "an empty review asks for some words" {
  tab = open_tab("/?screen=phrases")
  tab.type("A review to try", " ")
  expect tab.has_text(css(".readings"), "Write a sentence or two")
}

fn votes_for(tab: BrowserTab, review: Str) -> List<Text> {
  tab.type("A review to try", review)
  tab.texts(css(".votes .badge"))
}

test "a negative denies praise however it's put" {
  tab = open_tab("/?screen=phrases")
  for review in [
    "Nobody could call it quiet.",
    "We havent had a quiet night.",
    "It hasnt been quiet.",
    "It aint quiet.",
    "We were unable to find a quiet spot.",
    "It was everything but quiet.",
    "The least quiet hotel in town.",
  ] {
    expect votes_for(tab, review) == ["Noise: Complaint"]
  }

  expect votes_for(tab, "Nobody was noisy.") == ["Noise: Praise"]
  expect votes_for(tab, "At least it was quiet.") == ["Noise: Praise"]
}

test "a negative later in the clause stops praise" {
  tab = open_tab("/?screen=phrases")
  for review in [
    "A quiet night is impossible here.",
    "Quiet is not the word I would use.",
    "Quiet hours are never enforced.",
    "The hot water never came.",
    "The hot water didn't work.",
  ] {
    expect votes_for(tab, review) == ["None"]
  }

  expect votes_for(tab, "The bed was comfy, the hot water never came.") == ["Beds: Praise"]
}

test "a negative that isn't about the praise leaves it alone" {
  tab = open_tab("/?screen=phrases")
  for review in [
    "A quiet room with no view.",
    "Not cheap, but quiet.",
    "No, it was quiet.",
    "There's no view and the room is quiet.",
    "The room was quiet and we didn't want to leave.",
  ] {
    expect votes_for(tab, review) == ["Noise: Praise"]
  }

  expect votes_for(tab, "No noise, comfy bed.") == ["Noise: Praise", "Beds: Praise"]
  expect votes_for(tab, "Quiet but not clean.") == ["Noise: Praise", "Cleanliness: Complaint"]
  expect votes_for(tab, "Quiet it was not.") == ["Noise: Complaint"]
}

test "praise that the traveler lists is denied like any other" {
  tab = open_tab("/?screen=phrases")
  tab.type("Noise: Praise", "restful")
  tab.press_in("Noise: Praise", "enter")
  expect votes_for(tab, "A restful night.") == ["Noise: Praise"]
  expect votes_for(tab, "A restful night was impossible.") == ["Noise: Complaint"]
  expect votes_for(tab, "Nobody found it restful.") == ["Noise: Complaint"]
}

test "a negative stops praise across punctuation" {
  tab = open_tab("/?screen=phrases")
  for review in [
    "It was never once, day or night, quiet.",
    "It was not exactly, shall we say, quiet.",
    "It was not at all, in my view, quiet.",
    "Quiet, it was not.",
    "Quiet - not really.",
    "Quiet: never.",
  ] {
    expect votes_for(tab, review) == ["None"]
  }
}

test "stopped praise says why, and the limits that the page admits to are real" {
  tab = open_tab("/?screen=phrases")
  expect votes_for(tab, "So quiet I didn't wake once.") == ["None"]
  expect tab.texts(css(".explanation li"))
    == ["Noise: “quiet” may be denied by the negative “didn't” after it, so it doesn't count."]
  expect votes_for(tab, "So much for peace and quiet.") == ["Noise: Praise"]
  expect tab.has_text(css(".writing"), "miss some denials, such as “so much for peace and quiet”")
}

test "complaints aren't denied or lost after a negative that has ended its thought" {
  tab = open_tab("/?screen=phrases")
  for review in [
    "Sleep was impossible, thin walls, loud neighbors.",
    "We saw nobody, however, noise was constant.",
    "Sleep was impossible… too much noise.",
    "Sleep was impossible...too much noise.",
    "Sleep was impossible--too noisy.",
    "Sleep was impossible 😡 too noisy.",
    "Sleep was impossible\nNoisy",
  ] {
    expect votes_for(tab, review) == ["Noise: Complaint"]
  }

  expect votes_for(tab, "Sleep was impossible, lumpy bed, dirty room.")
    == ["Beds: Complaint", "Cleanliness: Complaint"]

  // This one has the same words as "not, sadly, too noisy".
  expect votes_for(tab, "We tried to sleep but couldn't, sadly, too noisy.") == ["None"]
}

test "an abbreviation, a new line or a dramatic stop doesn't hide a negative" {
  tab = open_tab("/?screen=phrases")
  for review in [
    "Not even St. Mary's wing was quiet.",
    "We never found room No. 5 quiet.",
    "It was never\nquiet.",
    "It was never... Quiet.",
    "Never. Ever. Quiet.",
  ] {
    expect votes_for(tab, review) == ["Noise: Complaint"]
  }

  for review in [
    "Quiet. Not really.",
    "Quiet... NOT!",
    "Quiet at 3 a.m. is not on offer.",
    "Quiet at 4:40 is not on offer.",
    "No view\nquiet room",
  ] {
    expect votes_for(tab, review) == ["None"]
  }
}

test "a negative isn't lost to a common way of typing it" {
  tab = open_tab("/?screen=phrases")
  for review in [
    "Least quiet hotel in town.",
    "Noone could call it quiet.",
    "Neither's quiet.",
    "It wasn\"t quiet.",
    "It wasn t quiet.",
  ] {
    expect votes_for(tab, review) == ["Noise: Complaint"]
  }

  expect votes_for(tab, "A non-soundproof room.") == ["None"]
  expect votes_for(tab, "At the very least it was quiet.") == ["Noise: Praise"]
  expect votes_for(tab, "A non-smoking quiet room.") == ["Noise: Praise"]
}

test "praise after a but doesn't cancel a warning" {
  tab = open_tab("/?screen=phrases")
  for review in [
    "Our room was never quiet, but the garden was peaceful.",
    "Although it was never quiet, the garden was peaceful.",
    "The room was noisy, but the garden was peaceful.",
    "The garden was peaceful, though the room was noisy.",
    "The street is never quiet, but the rooms are silent.",
    "Our room was noisy, but the back rooms are quieter.",
  ] {
    expect votes_for(tab, review) == ["Noise: Both"]
    expect not tab.has_text(css(".explanation"), "gives way")
  }

  expect tab.texts(css(".explanation li"))
    == ["Noise: “noisy” is a complaint.", "Noise: “quieter” is praise."]
  expect tab.texts(css(".explanation mark[data-tone=complaint]")) == ["noisy"]
  expect votes_for(tab, "The room was not clean, but the lobby was spotless.")
    == ["Cleanliness: Both"]
  expect votes_for(tab, "The bed was lumpy, but the pillows were great.") == ["Beds: Both"]
}

test "a complaint about somewhere else gives way to praise of the room" {
  tab = open_tab("/?screen=phrases")
  for review in [
    "The street is noisy, but the rooms are silent.",
    "Although the station is loud, our room was quiet.",
    "It was noisy, but the breakfast room was peaceful.",
  ] {
    expect votes_for(tab, review) == ["Noise: Praise"]
    expect tab.has_text(css(".explanation"), "gives way")
  }
}

test "praise gives way to a complaint, on the same topic only" {
  tab = open_tab("/?screen=phrases")
  expect votes_for(tab, "Quiet by day but loud at night.") == ["Noise: Complaint"]
  expect votes_for(tab, "The room was quiet, but the street was loud.") == ["Noise: Complaint"]
  expect votes_for(tab, "Our room was never quiet, but the breakfast was great.")
    == ["Noise: Complaint", "Breakfast: Praise"]
}

test "earplugs that didn't help and noise insulation aren't read backwards" {
  tab = open_tab("/?screen=phrases")
  expect votes_for(tab, "Not even earplugs helped.") == ["Noise: Complaint"]
  expect votes_for(tab, "No noise insulation.") == ["Noise: Complaint"]
  expect votes_for(tab, "Great noise insulation.") == ["Noise: Praise"]
  expect votes_for(tab, "No noise at all.") == ["Noise: Praise"]
}

test "praise that doesn't count has its own reason, and a negative's comes before a wish's" {
  tab = open_tab("/?screen=phrases")
  for (review, why) in [
    ("Quiet is not what it would be\nWhy?", "“Quiet” may be denied by the negative “not” after it"),
    ("A quiet room would be nice\nWhy?", "“quiet” may be only a wish, with the “would” after it"),
    ("A quiet room\nWhy?", "“quiet” may be part of the question beside it"),
    ("A quiet room?", "“quiet” was only hoped, feared or asked"),
  ] {
    expect votes_for(tab, review) == ["None"]
    expect tab.texts(css(".explanation li"))[0] == "Noise: {why}, so it doesn't count."
  }
}

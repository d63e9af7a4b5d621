import test_tabs { css, open_tab, role }
import ../acting { add_phrase, correct, sarcasm }
import ../reading_back { listed, summaries }

with test_tabs

test "correcting a sarcastic guest takes the hotel off the shortlist" {
  tab = open_tab("/")
  tab.click("Misread? {sarcasm}")
  expect tab.texts(css(".explanation li")) == ["Noise: “quiet” is praise."]
  expect tab.is_checked("Noise: Praise") and tab.is_disabled("Save")
  tab.click("Noise: Complaint")
  expect tab.texts(css(".preview p"))
    == ["The Lantern Inn would leave your shortlist.", "Noise · 60% in favor: 3 for, 2 against"]
  expect listed(tab, "kept").has("The Lantern Inn")

  tab.click("Save")
  expect tab.is_visible("Corrected. The Lantern Inn left your shortlist.")
  tab.reload()
  expect listed(tab, "rejected").first() == "The Lantern Inn"
  expect summaries(tab, "lantern") == ["60% in favor: 3 for, 2 against"]
  expect tab.texts(css("#hotel-lantern .side-complaint .badge")) == ["You said Noise: Complaint"]
  expect tab.texts(css("#hotel-lantern .side-complaint mark")) == ["kept us awake"]
}

test "the preview goes by earlier corrections, the ticked topics and the standard" {
  tab = open_tab("/")
  tab.click("What's enough?")
  tab.type("Votes needed", "4")
  tab.click("Wi-Fi that works")
  tab.visit("/?hotel=figtree")
  correct(tab, "You could hear a pin drop at night.", "Noise: Praise")
  tab.click("Misread? Not a peep from the other rooms.")
  tab.click("Noise: Praise")
  expect tab.texts(css(".preview p"))
    == ["Fig Tree Court would stay under Unknown.", "Noise · 100% in favor: 4 for, 0 against"]
  tab.click("Save")
  expect tab.is_visible("Corrected. No hotel changed its group.")
}

test "a sentence that the reader missed can bring a hotel out of the unknown" {
  tab = open_tab("/?hotel=figtree")
  correct(tab, "You could hear a pin drop at night.", "Noise: Praise")
  expect tab.is_visible("Corrected. Fig Tree Court joined your shortlist.")
  tab.click("Close")
  expect summaries(tab, "figtree") == ["100% in favor: 3 for, 0 against"]
}

test "a second sentence of the same review adds no second vote" {
  tab = open_tab("/?hotel=cloister")
  correct(tab, "I have never been so rested.", "Noise: Praise")
  expect tab.is_visible("Corrected. No hotel changed its group.")
  expect summaries(tab, "cloister") == ["87% in favor: 7 for, 1 against"]
}

test "a sentence that's set aside can still be found in the drawer" {
  tab = open_tab("/")
  correct(tab, "The lumpy mattress kept me awake.", "Noise: Neither")
  expect summaries(tab, "marguerite") == ["100% in favor: 5 for, 0 against"]
  tab.click("All the evidence for Pension Marguerite")
  expect tab.texts(css("dialog .side-neither .words")) == ["The lumpy mattress kept me awake."]
  tab.click(role(:tab, "Beds"))
  expect tab.texts(css("dialog .summary")) == ["50% in favor: 2 for, 2 against"]
}

test "a dialog that's left half done changes nothing, and starts afresh" {
  tab = open_tab("/")
  tab.click("Misread? {sarcasm}")
  tab.click("Noise: Complaint")
  if each(true, false) { tab.click("Cancel") } else { tab.press("escape") }
  expect listed(tab, "kept").has("The Lantern Inn")
  tab.click("Misread? {sarcasm}")
  expect tab.is_checked("Noise: Praise") and tab.is_disabled("Save")
}

test "choosing what the reader found removes the correction" {
  tab = open_tab("/")
  correct(tab, sarcasm, "Noise: Complaint")
  correct(tab, sarcasm, "Noise: Praise")
  expect tab.is_visible("Correction removed. The Lantern Inn joined your shortlist.")
  expect tab.count(css(".sentence .badge")) == 0
}

test "Undo takes back the latest correction alone" {
  tab = open_tab("/")
  correct(tab, "The lumpy mattress kept me awake.", "Noise: Neither")
  correct(tab, sarcasm, "Noise: Complaint")
  tab.click("Undo")
  expect summaries(tab, "lantern") == ["80% in favor: 4 for, 1 against"]
  expect summaries(tab, "marguerite") == ["100% in favor: 5 for, 0 against"]
}

test "two tabs keep each other's corrections" {
  (first, second) = (open_tab("/"), open_tab("/"))
  second.click("Misread? The lumpy mattress kept me awake.")
  second.click("Noise: Neither")
  correct(first, sarcasm, "Noise: Complaint")
  expect first.is_visible("Undo")
  second.click("Save")
  expect not first.is_visible("Undo")
  for tab in [first, second] {
    expect summaries(tab, "lantern") == ["60% in favor: 3 for, 2 against"]
    expect summaries(tab, "marguerite") == ["100% in favor: 5 for, 0 against"]
  }
}

test "a correction is kept when the phrase list changed under the open dialog" {
  tab = open_tab("/?screen=phrases")
  tab.click("Remove: quiet")
  tab.click("Hotels")
  tab.click("All the evidence for The Lantern Inn")
  tab.click(role(:tab, "All reviews"))
  tab.click("Misread? {sarcasm}")
  tab.click("Undo")
  expect tab.texts(css(".explanation li")) == ["Noise: “quiet” is praise."]
  tab.click("Noise: Neither")
  tab.click("Save")
  expect summaries(tab, "lantern") == ["75% in favor: 3 for, 1 against"]
}

test "a sentence counts as the traveler chose, whatever changed while the dialog was open" {
  set_time_limit(5m)
  (tab, other) = (open_tab("/?hotel=lantern"), open_tab("/?screen=phrases"))
  if each(true, false) { correct(tab, sarcasm, "Noise: Both") }
  tab.click("Misread? {sarcasm}")

  chosen = each(Stance.all)
  field = each("Noise: Complaints", "Any topic: Phrases to skip")
  add_phrase(other, field, "quiet")
  tab.click("Noise: {chosen.label}")
  tab.click(if tab.is_disabled("Save") { "Cancel" } else { "Save" })

  tab.click(role(:tab, "Noise"))
  expect tab.texts(css("dialog .side-praise .words")).has(sarcasm) == chosen.praises()
  expect tab.texts(css("dialog .side-complaint .words")).has(sarcasm) == chosen.complains()
}

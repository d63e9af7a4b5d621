import test_tabs { css, open_tab }
import ../acting { correct, sarcasm }

with test_tabs

test "a ticked topic shows the latest quotes on both sides" {
  tab = open_tab("/")
  expect tab.texts(css("#hotel-tranquil .side-praise .words"))
    == ["We had a room at the back and it was quiet."]
  expect tab.texts(css("#hotel-tranquil .side-complaint h4")) == ["Complaints latest 2 of 7"]
  expect tab.texts(css("#hotel-tranquil .side-complaint mark")) == ["never quiet", "racket"]
  expect tab.texts(css("#hotel-tranquil .side-complaint figcaption"))
    == ["Jonas, Dec 2026", "Adaeze, Nov 2026"]
  expect tab.has_text(css("#hotel-figtree .side-complaint"), "None found.")
}

test "a quote says when it was discounted, and only on a topic that was renovated" {
  tab = open_tab("/")
  tab.click("A good breakfast")
  expect tab.texts(css("#hotel-customs .side-complaint figcaption"))
    == ["Niall, May 2026 · pre-renovation, worth ¼ of a vote", "Emil, Nov 2026"]
}

test "a review that goes both ways is quoted on both sides" {
  tab = open_tab("/")
  side = each("praise", "complaint")
  expect tab.texts(css("#hotel-meridian .side-{side} figcaption"))
    .has("Helga, Nov 2026 · this review goes both ways")
}

test "a sentence that goes both ways is quoted on both sides" {
  tab = open_tab("/")
  correct(tab, sarcasm, "Noise: Both")
  tab.click("All the evidence for The Lantern Inn")
  expect tab.texts(css("dialog .side-praise .words")).has(sarcasm)
  expect tab.texts(css("dialog .side-complaint .words")).has(sarcasm)
  expect tab.texts(css("dialog .words")).count(words => words == sarcasm) == 2
}

test "a discounted quote says what the traveler made it worth" {
  tab = open_tab("/")
  tab.click("What's enough?")
  tab.type("Before a renovation", "½ of a vote")
  expect tab.texts(css("#hotel-customs .side-complaint figcaption")).first()
    == "Niall, May 2026 · pre-renovation, worth ½ of a vote"
}

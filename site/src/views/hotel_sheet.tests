import test_tabs { css, open_tab, role }
import ../acting { correct }

with test_tabs

test "a hotel's drawer has every quote, and Back closes it" {
  tab = open_tab("/")
  tab.click("All the evidence for Hotel Tranquil")
  expect tab.texts(css("dialog .side-complaint mark")) == [
    "never quiet", "racket", "Anything but peaceful", "Quiet", "loud", "thin walls",
    "Not what I would call tranquil", "Quiet it was not",
  ]
  expect tab.texts(css("dialog .side-neither .words")) == ["It's supposed to be quiet."]
  tab.back()
  expect tab.count(css("dialog")) == 0
}

test "a house on the street opens its drawer, whose tabs have the other topics" {
  tab = open_tab("/")
  tab.click("Cloister House: on your shortlist")
  expect tab.texts(css("dialog figcaption")).has("Mei, Aug 2026 · 3 sentences, one vote")
  tab.click(role(:tab, "Beds"))
  expect tab.texts(css("dialog .summary")) == ["25% in favor: 1 for, 3 against"]
  tab.click(role(:tab, "All reviews"))
  expect tab.count(css("dialog .reviews > li")) == 11
  tab.click("Close")
  expect tab.count(css("dialog")) == 0 and tab.address() == "/"
}

test "the timeline has a dot for each vote, which is small before the renovation" {
  tab = open_tab("/?hotel=belvedere&topic=noise")
  expect tab.count(css(".vote")) == 10
  expect tab.count(css(".vote.weight-1[data-tone=praise]")) == 6
  expect tab.count(css(".vote.weight-4[data-tone=complaint]")) == 4

  // The scale is the 555 days from July 23, 2025. June 1, 2026 is day 313, and July 21 is day 363.
  expect tab.attribute(css(".before"), "style") == "width: 56.3%;"
  expect tab.attribute(css(".vote[data-tip^=Leo]"), "style") == "left: 65.4%;"

  tab.click(role(:tab, "Beds"))
  expect tab.count(css(".before")) == 0 and tab.count(css(".vote.weight-4")) == 3
}

test "a link to a hotel that doesn't exist shows the finder" {
  tab = open_tab("/?hotel=ritz&topic=spa")
  expect tab.count(css("dialog")) == 0 and tab.count(css("#group-kept h3")) == 5
}

test "closing the drawer comes back to the same place in the list" {
  set_time_limit(120s)
  tab = open_tab("/")
  tab.click("3 unknown")
  place = tab.bounding_box(css("#hotel-figtree"))
  tab.click("All the evidence for Fig Tree Court")
  tab.click("Close")
  expect tab.bounding_box(css("#hotel-figtree")) == place
}

test "each tab's dot has the color of its own topic's standing" {
  tab = open_tab("/?hotel=marguerite")
  expect tab.texts(css("[role=tab]:has([data-tone=praised])"))
    == ["Noise", "Cleanliness", "Breakfast"]
  expect tab.texts(css("[role=tab]:has([data-tone=unknown])")) == ["Wi-Fi"]
}

test "the timeline's dots follow the discount" {
  tab = open_tab("/")
  tab.click("What's enough?")
  tab.type("Before a renovation", "½ of a vote")
  tab.visit("/?hotel=belvedere&topic=noise")
  expect tab.count(css(".vote.weight-2")) == 6
}

test "each topic lists what wasn't counted, until it's corrected" {
  tab = open_tab("/?hotel=saltloft&topic=noise")
  expect tab.texts(css("dialog .side-neither h4")) == ["Not counted"]
  expect tab.texts(css("dialog .side-neither .words")) == ["Is it quiet in summer?"]
  correct(tab, "Is it quiet in summer?", "Noise: Complaint")
  expect tab.texts(css("dialog .side-neither p")) == ["None found."]
}

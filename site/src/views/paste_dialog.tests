import test_tabs { css, open_tab, role }
import ../acting { add_hotel, correct, five_reviews, open_harbor_view, paste, sixty_percent }
import ../reading_back { listed, refusals, summaries }

with test_tabs

test "README.md's example runs as it's shown" {
  reviews = """
    2026-11-03 Maria
    Very quiet room, but a lumpy bed.
    2026-10-12 Tom
    We never heard any noise. The mattress sagged.
    2026-09-20 Aiko
    Silent all night, and a comfy bed.
    2026-03-05 Ben
    It was never quiet.
    """
  tab = open_harbor_view(reviews: reviews)
  expect tab.is_visible(
    "4 reviews added, 0 replaced, 0 skipped. Harbor View joined your shortlist."
  )
  expect tab.is_checked("Quiet nights") and listed(tab, "kept") == ["Harbor View"]
  expect summaries(tab, "my-1") == ["75% in favor: 3 for, 1 against"]

  tab.click("A good bed")
  expect listed(tab, "rejected") == ["Harbor View"]
  expect summaries(tab, "my-1")[1] == "33% in favor: 1 for, 2 against"
}

test "pasted reviews vote, and only in my hotels" {
  tab = open_harbor_view()
  expect tab.is_visible(
    "5 reviews added, 0 replaced, 0 skipped. Harbor View moved to Guests complained."
  )
  expect listed(tab, "rejected") == ["Harbor View"]
  tab.click("A good bed")
  expect summaries(tab, "my-1") == [sixty_percent, "Only 1 of the 3 votes needed: 1 for, 0 against"]
  tab.click("A good bed")

  tab.click("Compare")
  expect tab.texts(css("tbody td")).first_items(4) == ["Harbor View", "$120", "60%", "Unknown"]
  expect tab.count(css("tbody .hotel")) == 1
  tab.click("Port Marlow")
  expect tab.count(css("tbody .hotel")) == 12
  tab.click("Hotels")
  expect listed(tab, "kept") == [
    "Cloister House", "Pension Marguerite", "Weavers' Yard", "The Signal Box", "The Lantern Inn",
  ]
}

test "a renovation discounts the reviews from before its last day, on its own topics" {
  tab = open_harbor_view()
  tab.click("Edit Harbor View")
  tab.click("It was renovated")
  tab.type("When it ended", "2026-03-05")
  tab.type("What was done", "New windows")
  tab.click("Affected Noise")
  tab.click("Save")
  expect tab.is_visible("Changed Harbor View. Harbor View joined your shortlist.")
  expect summaries(tab, "my-1") == ["70% in favor: 3 for, 1¼ against"]
  expect tab.texts(css(".side-complaint figcaption"))
    == ["Ben, Mar 2026", "Lena, Feb 2026 · pre-renovation, worth ¼ of a vote"]

  tab.click("Edit Harbor View")
  for control in ["Affected Noise", "Affected Beds", "Save"] { tab.click(control) }
  expect summaries(tab, "my-1") == [sixty_percent]
}

test "a review that's pasted again is skipped or replaced, and never votes twice" {
  tab = open_harbor_view()
  saved = tab.stored(:local, "hotels")
  paste(tab, five_reviews)
  expect tab.is_visible("0 reviews added, 0 replaced, 5 skipped. No hotel changed its group.")
  expect tab.stored(:local, "hotels") == saved

  paste(tab, "2026-11-03 MARIA\nVery quiet room. The bar was loud.")
  expect tab.is_visible("0 reviews added, 1 replaced, 0 skipped. No hotel changed its group.")
  expect summaries(tab, "my-1") == ["40% in favor: 2 for, 2 against, 1 both ways"]
  tab.click("Undo")
  expect summaries(tab, "my-1") == [sixty_percent]

  add_hotel(tab, "Bell")
  paste(tab, "{five_reviews}\n{five_reviews}", hotel: "Bell")
  expect tab.is_visible("5 reviews added, 0 replaced, 5 skipped. Bell moved to Guests complained.")
  expect summaries(tab, "my-2") == [sixty_percent]
}

test "a faulty paste is refused whole, and stays in the box" {
  (text, reason, line) = each(
    (
      "2026-12-01 Zoe\nQuiet.\n2026-02-30 Sam\nLoud.",
      "Line 3: there's no such date",
      "2026-02-30 Sam",
    ),
    ("Quiet.", "Line 1: there's text before the first date", "Quiet."),
    ("2026-12-01 Zoe", "Line 1: this review has no text", "2026-12-01 Zoe"),
  )
  tab = open_harbor_view()
  paste(tab, text)
  expect refusals(tab) == ["{reason}. Nothing was pasted. Look for “{line}”."]
  expect tab.value("Reviews") == text
  tab.click("Cancel")
  tab.reload()
  expect summaries(tab, "my-1") == [sixty_percent]
}

test "what wasn't counted is listed from the newest, until it's corrected" {
  (heard, bed) = ("We couldn't hear the TV for the noise.", "The bed was enormous.")
  tab = open_harbor_view()
  paste(tab, "2026-01-01 Al\nIs it quiet?\n2026-12-02 Ivo\n{heard} {bed} The staff were kind.")
  expect summaries(tab, "my-1") == [sixty_percent]

  tab.click("All the evidence for Harbor View")
  uncounted = ["Beds", "Showers", "Cleanliness", "Wi-Fi", "Breakfast", "Noise"].map(topic => {
    tab.click(role(:tab, topic))
    tab.texts(css("dialog .side-neither .words")).join(" | ")
  })

  expect uncounted == [bed, "", "", "", "", "{heard} | Is it quiet?"]
  correct(tab, heard, "Noise: Complaint")
  expect tab.texts(css("dialog .side-neither .words")) == ["Is it quiet?"]
  expect tab.texts(css("dialog .summary")) == ["50% in favor: 3 for, 3 against"]
}

test "two tabs that paste the same reviews add them once" {
  first = open_harbor_view()
  second = open_tab("/")
  for tab in [first, second] {
    tab.click("Paste reviews of Harbor View")
    tab.type("Reviews", "2026-12-01 Zoe\nQuiet.")
  }

  for tab in [first, second] { tab.click("Add reviews") }
  expect second.is_visible("0 reviews added, 0 replaced, 1 skipped. No hotel changed its group.")
  for tab in [first, second] {
    expect summaries(tab, "my-1") == ["66% in favor: 4 for, 2 against"]
  }
}

test "three guests who write never quiet straight after an emoji are three complaints" {
  reviews = ["Al", "Bo", "Cy"].map(guest => "2026-11-03 {guest}\n☹️Never quiet.")
  tab = open_harbor_view(reviews: reviews.join("\n"))
  expect summaries(tab, "my-1") == ["0% in favor: 0 for, 3 against"]
  expect listed(tab, "rejected") == ["Harbor View"]
}

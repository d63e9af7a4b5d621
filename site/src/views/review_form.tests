import test_tabs { BrowserTab, css, open_tab, wait }
import ../acting { add_hotel, correct, open_harbor_view, paste, sixty_percent }
import ../reading_back { refusals, summaries }

with test_tabs

const two_for = "Only 2 of the 3 votes needed: 2 for, 0 against"
const aiko = "Aiko, Sep 20, 2026"
const ben = "Ben, Mar 5, 2026"
const lena = "Lena, Feb 14, 2026"

// Harbor View is "my-1" and Bell is "my-2". Harbor View's drawer is open at "All reviews".
fn open_two_hotels() -> BrowserTab {
  tab = open_harbor_view()
  add_hotel(tab, "Bell", price: "90")
  paste(tab, "2026-08-01 Omar\nVery quiet.\n2026-07-01 Bea\nSilent all night.", hotel: "Bell")
  tab.visit("/?hotel=my-1&topic=all")
  tab
}

// Opens the form, and types in those fields.
fn fill(tab: BrowserTab, byline: Str, fields: [(Str, Str)]) {
  tab.click("Edit the review by {byline}")
  for (field, text) in fields { tab.type(field, text) }
}

fn change(tab: BrowserTab, byline: Str, fields: [(Str, Str)]) {
  fill(tab, byline, fields)
  tab.click("Save")
}

fn bylines(tab: BrowserTab) -> List<Text> { tab.texts(css(".reviews h4")) }

fn scores(tab: BrowserTab) -> List<Text> { summaries(tab, "my-1") + summaries(tab, "my-2") }

fn fields_of(tab: BrowserTab) -> List<Text> {
  [tab.value("Date"), tab.value("Guest"), tab.value("Hotel")]
}

fn is_form_open(tab: BrowserTab) -> Bool { tab.count(css("dialog.review-form")) == 1 }

test "a pasted review's form is filled in, and the town's reviews have none" {
  tab = open_two_hotels()
  expect tab.count(css(".reviews [aria-label^=Edit]")) == 5
  fill(tab, aiko, [])
  expect fields_of(tab) == ["2026-09-20", "Aiko", "1"]
  expect tab.texts(css(".review-form option")) == ["Harbor View", "Bell"]
  tab.type("Guest", "Nobody")
  tab.click("Cancel")
  fill(tab, ben, [])
  expect fields_of(tab) == ["2026-03-05", "Ben", "1"]

  tab.visit("/?hotel=cloister&topic=all")
  expect bylines(tab).size == 11 and tab.count(css(".reviews [aria-label^=Edit]")) == 0
}

test "a review that's moved votes in its new hotel, until that's undone" {
  tab = open_two_hotels()
  saved = tab.stored(:local, "hotels")
  change(tab, aiko, [("Hotel", "Bell")])
  expect tab.is_visible("Changed Aiko's review, and moved it to Bell. Bell joined your shortlist.")
  expect scores(tab) == ["50% in favor: 2 for, 2 against", "100% in favor: 3 for, 0 against"]
  tab.click("Undo")
  expect scores(tab) == [sixty_percent, two_for] and tab.stored(:local, "hotels") == saved
}

test "a review is discounted by its new date and hotel, and listed by that date" {
  tab = open_two_hotels()
  tab.click(css("dialog [aria-label='Edit Harbor View']"))
  tab.click("It was renovated")
  tab.type("When it ended", "2026-03-05")
  tab.type("What was done", "New windows")
  for control in ["Affected Noise", "Save"] { tab.click(control) }
  expect scores(tab) == ["70% in favor: 3 for, 1¼ against", two_for]

  change(tab, lena, [("Date", "2026-12-14")])
  expect tab.is_visible("Changed Lena's review. Harbor View left your shortlist.")
  expect scores(tab) == [sixty_percent, two_for] and bylines(tab)[0] == "Lena, Dec 14, 2026"

  tab.click("Undo")
  change(tab, lena, [("Hotel", "Bell")])
  expect scores(tab) == ["75% in favor: 3 for, 1 against", "66% in favor: 2 for, 1 against"]
}

test "a correction goes along with its review, and outlasts the hotel that it left" {
  tab = open_two_hotels()
  correct(tab, "Peaceful garden.", "Noise: Complaint")
  change(tab, aiko, [("Date", "2026-08-01"), ("Guest", "Aiko T."), ("Hotel", "Bell")])
  expect summaries(tab, "my-2") == ["66% in favor: 2 for, 1 against"]
  tab.visit("/?screen=corrections")
  expect tab.texts(css("main .source")) == ["Bell · Aiko T., Aug 2026"]
  tab.visit("/?hotel=my-2&topic=all")
  expect bylines(tab) == ["Aiko T., Aug 1, 2026", "Omar, Aug 1, 2026", "Bea, Jul 1, 2026"]

  tab.click("Close")
  tab.reload()
  tab.click("Delete Harbor View")
  expect tab.is_visible(
    "4 reviews will go with it, and so will any corrections that you made there."
  )
  for control in ["Delete", "Corrections 1"] { tab.click(control) }
  expect tab.texts(css("main .source")) == ["Bell · Aiko T., Aug 2026"]
}

test "a name is shown as it's now spelled, and later pastes go by it" {
  tab = open_two_hotels()
  change(tab, "Maria, Nov 3, 2026", [("Guest", " MARIA ")])
  expect tab.is_visible("Changed MARIA's review. No hotel changed its group.")
  expect bylines(tab)[0] == "MARIA, Nov 3, 2026" and scores(tab) == [sixty_percent, two_for]

  change(tab, "Tom, Oct 12, 2026", [("Guest", "Thomas")])
  paste(tab, "2026-10-12 Thomas\nWe never heard any noise. Lumpy bed.")
  expect tab.is_visible("0 reviews added, 1 replaced, 0 skipped. No hotel changed its group.")
  paste(tab, "2026-10-12 Tom\nLoud.")
  expect tab.is_visible("1 review added, 0 replaced, 0 skipped. No hotel changed its group.")
  expect summaries(tab, "my-1") == ["50% in favor: 3 for, 3 against"]
}

test "a refusal says why, keeps what was typed, and changes nothing" {
  (date, guest, why) = each(
    ("", "Ben", "Give the review's date, such as 2026-11-03."),
    ("2026-02-30", "Ben", "There's no such date. Write it as year-month-day, such as 2026-11-03."),
    ("2026-03-06", "", "Give the guest's name."),
    ("2026-03-05", "B".repeat(61), "A name can't have more than 60 characters."),
    (
      "2026-08-01",
      " omar",
      "That hotel already has a review by that guest on that date. Delete one of the two, or tell the guests apart, as with an initial.",
    ),
  )
  tab = open_two_hotels()
  saved = tab.stored(:local, "hotels")
  change(tab, ben, [("Date", date), ("Guest", guest), ("Hotel", "Bell")])
  expect refusals(tab) == [why] and fields_of(tab) == [date, guest, "2"]
  expect tab.stored(:local, "hotels") == saved
}

test "saving with nothing changed just closes the form, and the last change can still be undone" {
  longest = "B".repeat(60)
  tab = open_two_hotels()
  change(tab, ben, [("Guest", longest)])
  fill(tab, "{longest}, Mar 5, 2026", [])
  expect is_form_open(tab)
  tab.click("Save")
  expect not is_form_open(tab) and tab.count(css(".toast")) == 1
  tab.click("Undo")
  expect bylines(tab)[3] == ben
}

test "a review keeps the text that another tab gave it, and stays deleted if that deletes it" {
  first = open_two_hotels()
  fill(first, ben, [("Date", "2026-03-06")])
  second = open_tab("/?hotel=my-1&topic=all")
  paste(second, "2026-03-05 Ben\nVery quiet.")
  first.click("Save")
  for tab in [first, second] {
    expect bylines(tab)[3] == "Ben, Mar 6, 2026"
    expect tab.texts(css(".reviews > li:nth-child(4) .words")) == ["Very quiet."]
    expect summaries(tab, "my-1") == ["80% in favor: 4 for, 1 against"]
  }

  fill(first, "Ben, Mar 6, 2026", [("Guest", "Benjamin")])
  second.click("Delete the review by Ben, Mar 6, 2026")
  first.click("Save")
  expect refusals(first)
    == ["This review is no longer there. It may have been deleted in another tab."]
  expect first.value("Guest") == "Benjamin" and bylines(second).size == 4
}

test "two tabs that edit different fields of one review keep both changes" {
  first = open_two_hotels()
  second = open_tab("/?hotel=my-1&topic=all")
  fill(first, ben, [("Date", "2026-03-06")])
  change(second, ben, [("Guest", "Benjamin"), ("Hotel", "Bell")])
  first.click("Save")
  expect first.is_visible("Changed Benjamin's review. No hotel changed its group.")
  second.visit("/?hotel=my-2&topic=all")
  expect bylines(second)[2] == "Benjamin, Mar 6, 2026" and bylines(first).size == 4
}

test "two tabs can't give two reviews the same details" {
  first = open_two_hotels()
  second = open_tab("/?hotel=my-1&topic=all")
  fill(first, ben, [("Date", "2026-01-01"), ("Guest", "Zoe")])
  change(second, lena, [("Date", "2026-01-01"), ("Guest", "Zoe")])
  first.click("Save")
  expect refusals(first).size == 1 and bylines(second)[3..] == [ben, "Zoe, Jan 1, 2026"]
}

test "a hotel that another tab has deleted is refused, and the form stays as it was" {
  (deleted, why) = each(("Bell", "That hotel"), ("Harbor View", "This review"))
  first = open_two_hotels()
  fill(first, ben, [("Hotel", "Bell")])
  second = open_tab("/")
  for control in ["Delete {deleted}", "Delete"] { second.click(control) }
  saved = second.stored(:local, "hotels")
  first.click("Save")
  expect refusals(first) == ["{why} is no longer there. It may have been deleted in another tab."]
  expect fields_of(first) == ["2026-03-05", "Ben", "2"] and first.stored(:local, "hotels") == saved
  expect first.texts(css(".review-form option")).last() == "Bell"
}

test "a correction that's being made follows its review's move, but not a new date or guest" {
  first = open_two_hotels()
  for control in ["Misread? Peaceful garden.", "Noise: Complaint"] { first.click(control) }
  second = open_tab("/?hotel=my-1&topic=all")
  change(second, aiko, [("Guest", "Aiko T.")])
  expect first.texts(css(".preview p"))
    == ["This review's date or guest has changed. Cancel, and press “Misread?” again."]
  expect first.is_disabled("Save")

  second.click("Undo")
  change(second, aiko, [("Hotel", "Bell")])
  first.click("Save")
  expect scores(second) == ["50% in favor: 2 for, 2 against", "66% in favor: 2 for, 1 against"]
}

test "an edit keeps what another tab saved unheard" {
  tab = open_two_hotels()
  fill(tab, lena, [("Hotel", "Bell")])
  saved = tab.stored(:local, "hotels") else panic("it was just saved")
  tab.store(:local, "hotels", saved.replace("bar", "pub").replace("Bell", "Gong"), is_heard: false)
  tab.click("Save")
  expect tab.has_text(css(".toast"), "Changed Lena's review, and moved it to Gong.")
  tab.visit("/?hotel=my-2&topic=all")
  expect tab.texts(css(".reviews .words")).last() == "The pub was loud."
}

// The title and the buttons of the open form are all in sight, and no message is over the form.
fn expect_in_sight(tab: BrowserTab) {
  wait(1s)
  form = tab.bounding_box(css("dialog:has(> form)"))
  messages = tab.bounding_box(css(".toasts"))
  expect tab.is_visible("Undo") and form.y >= 0.0 and form.y + form.height <= messages.y
  expect messages.y + messages.height <= 800.0
  for part in tab.bounding_boxes(css("dialog > form :is(h2, footer button)")) {
    expect form.y <= part.y and part.y + part.height <= form.y + form.height
  }

  expect not tab.overflows_horizontally(css("dialog:has(> form)"))
}

test "on a phone, no message covers a form's title or buttons, however long it is" {
  set_time_limit(120s)
  (hotel, guest) = each(("Bell", "Aiko"), ("W".repeat(60), "M".repeat(60)))
  tab = open_two_hotels()
  tab.resize(390, 800)
  for control in ["Close", "Edit Bell"] { tab.click(control) }
  tab.type("Name", hotel)
  tab.click("Save")
  tab.visit("/?hotel=my-1&topic=all")
  change(tab, aiko, [("Guest", guest), ("Hotel", hotel)])

  fill(tab, ben, [("Date", "")])
  expect_in_sight(tab)
  tab.click("Save")
  expect_in_sight(tab)
  for control in ["Cancel", "Close"] { tab.click(control) }

  // A paste that only skips puts up a second message.
  paste(tab, "2026-08-01 Omar\nVery quiet.", hotel: hotel)
  tab.click("Paste reviews of {hotel}")
  expect_in_sight(tab)
  expect tab.count(css(".toast")) == 2
  tab.type("Reviews", "Quiet.")
  tab.click("Add reviews")
  expect_in_sight(tab)
  tab.click("Undo")
  expect scores(tab) == [sixty_percent, two_for]
}

test "on a phone, the last review's Edit can be scrolled clear of a message" {
  set_time_limit(120s)
  tab = open_two_hotels()
  tab.resize(390, 800)
  paste(tab, List.filled_by(9, at => "2026-01-01 Guest {at}\nQuiet.").join("\n"))
  tab.scroll_by(css("dialog"), 0.0, 5000.0)
  wait(1s)
  last = tab.bounding_box("Edit the review by Guest 8, Jan 1, 2026")
  expect last.y + last.height <= tab.bounding_box(css(".toasts")).y
}

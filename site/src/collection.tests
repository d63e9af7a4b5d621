import json
import test_tabs { css, open_blank_tab, open_tab, role }
import ./acting { add_phrase, open_harbor_view, sixty_percent }
import ./reading_back { listed_corrections, refusals, summaries }
import ./rules/listings { Form }

with test_tabs

const delete_aiko = "Delete the review by Aiko, Sep 20, 2026"

test "a correction outlasts a longer text, goes with its review, and comes back with Undo" {
  tab = open_harbor_view()
  tab.visit("/?hotel=my-1")
  acting.correct(tab, "Peaceful garden.", "Noise: Complaint")
  forty_percent = "40% in favor: 2 for, 3 against"
  expect summaries(tab, "my-1") == [forty_percent]

  acting.paste(tab, "2026-09-20 Aiko\nPeaceful garden. The room was filthy.")
  expect summaries(tab, "my-1") == [forty_percent]
  tab.click(role(:tab, "Cleanliness"))
  expect tab.texts(css("dialog .summary")) == ["Only 1 of the 3 votes needed: 0 for, 1 against"]

  tab.click(role(:tab, "All reviews"))
  tab.click(delete_aiko)
  expect tab.is_visible("Deleted Aiko's review. No hotel changed its group.")
  expect summaries(tab, "my-1") == ["50% in favor: 2 for, 2 against"]
  expect listed_corrections() == []

  tab.click("Undo")
  expect summaries(tab, "my-1") == [forty_percent]
    and listed_corrections() == ["Peaceful garden. Complaint"]

  tab.click(delete_aiko)
  acting.paste(tab, "2026-09-20 Aiko\nPeaceful garden.")
  expect summaries(tab, "my-1") == [sixty_percent] and listed_corrections() == []
}

test "my hotels outlast a restored phrase list and a reload, and reach another tab" {
  tab = open_harbor_view()
  tab.click("Phrase list")
  add_phrase(tab, "Noise: Complaints", "garden")
  tab.click("Hotels")
  expect summaries(tab, "my-1") == ["40% in favor: 2 for, 2 against, 1 both ways"]
  for control in ["Phrase list", "Restore the original list", "Restore", "Hotels"] {
    tab.click(control)
  }

  tab.reload()
  for it in [tab, open_tab("/")] {
    expect it.attribute("My hotels", "aria-pressed") == "true"
    expect summaries(it, "my-1") == [sixty_percent]
  }
}

test "deleting a hotel asks first, and Undo brings back its reviews and corrections" {
  tab = open_harbor_view()
  tab.click("A good bed")
  acting.correct(tab, "Amazing bed.", "Beds: Both")
  tab.click("A good bed")
  if each(false, true) { tab.click("All the evidence for Harbor View") }
  before = tab.stored(:local, "hotels")
  tab.click("Delete Harbor View")
  expect tab.is_visible(
    "5 reviews will go with it, and so will any corrections that you made there."
  )
  tab.click("Cancel")
  expect tab.stored(:local, "hotels") == before

  tab.click("Delete Harbor View")
  tab.click("Delete")
  expect tab.is_visible("Deleted Harbor View, with 5 reviews.") and tab.address() == "/"
  expect tab.texts(css("h2")) == ["You have no hotels yet"] and listed_corrections() == []
  tab.click("Undo")
  expect summaries(tab, "my-1") == [sixty_percent] and listed_corrections() == ["Amazing bed. Both"]
}

test "a paste into a hotel that another tab deleted is refused, and stays in the box" {
  first = open_harbor_view()
  first.click("Paste reviews of Harbor View")
  first.type("Reviews", "2026-12-01 Zoe\nQuiet.")
  expect first.is_visible("Undo")

  second = open_tab("/")
  for control in ["Delete Harbor View", "Delete"] { second.click(control) }
  acting.add_hotel(second, "Harbor View")
  expect not first.is_visible("Undo")
  first.click("Add reviews")
  expect refusals(first) == ["That's no longer there. It may have been changed in another tab."]
  expect first.value("Reviews") == "2026-12-01 Zoe\nQuiet."
}

test "Undo keeps what another tab saved unheard" {
  tab = open_harbor_view()
  renamed = (tab.stored(:local, "hotels") else panic("it was just saved")).replace("Harbor", "Sea")
  tab.store(:local, "hotels", renamed, is_heard: false)
  tab.click("Undo")
  expect tab.is_visible("That can't be undone, since another tab has made a change.")
  expect tab.stored(:local, "hotels") == renamed
}

test "a paste that can't be saved says so, and can still be undone" {
  tab = open_harbor_view()
  tab.set_storage_full(true)
  acting.paste(tab, "2026-12-01 Zoe\nQuiet.")
  expect tab.has_text(role(:alert), "Your changes couldn't be saved on this device.")
  expect summaries(tab, "my-1") == ["66% in favor: 4 for, 2 against"]
  tab.click("Undo")
  expect summaries(tab, "my-1") == [sixty_percent]
}

test "saved hotels that break a rule are said to be unreadable" {
  (from, to) = each((`"price":120`, `"price":0`), (`"id":-2`, `"id":-1`), ("Tom", "Maria"))
  tab = open_harbor_view()
  before = tab.stored(:local, "hotels") else panic("it was just saved")
  tab.store(:local, "hotels", before.replace(from, to))
  tab.reload()
  expect tab.has_text(css("main > [role=alert]"), "Your saved hotels")
}

// Each review has about 400 characters, and praises the quiet and complains of the bed.
fn fullest() -> Collection {
  chat = " We walked down to the market after a long day, and then up to the castle.".repeat(5)
  var mine = Collection()
  for number in 1..=20 {
    reviews =
      List.filled_by(50, at => "2026-06-01 Guest {at}\nQuiet at {number}/{at}. A lumpy bed.{chat}")
    _ = mine.apply(:add_hotel(Form { name: "Inn {number}", price: "100" }.listing()))
    _ = mine.apply(:paste(number, reviews.join("\n")))
  }

  mine
}

test "with 20 hotels of 50 reviews the page still works, and takes no more" {
  set_time_limit(10m)
  tab = open_blank_tab()
  tab.store(:local, "hotels", json.encode(fullest()))
  tab.visit("/")
  tab.click("My hotels")
  expect reading_back.listed(tab, "kept").size == 20
  tab.click("A good bed")
  acting.correct(tab, "Quiet at 20/0.", "Noise: Complaint")
  tab.reload()
  expect reading_back.listed(tab, "rejected").size == 20
  expect summaries(tab, "my-20")
    == ["98% in favor: 49 for, 1 against", "0% in favor: 0 for, 50 against"]

  acting.add_hotel(tab, "Inn 21")
  expect refusals(tab) == ["You can't have more than 20 hotels. Delete one to make room."]
  tab.click("Cancel")

  replacement = "2026-06-01 Guest 7\nLoud."
  acting.paste(tab, "{replacement}\n2026-06-02 Zoe\nQuiet.", hotel: "Inn 1")
  expect refusals(tab) == [
    "Line 3: this review would take your hotels past 1,000 reviews in all. Nothing was pasted. Look for “2026-06-02 Zoe”.",
  ]
  tab.type("Reviews", replacement)
  tab.click("Add reviews")
  expect summaries(tab, "my-1")
    == ["98% in favor: 49 for, 1 against", "0% in favor: 0 for, 49 against"]

  // An edit needs no room.
  tab.visit("/?hotel=my-1&topic=all")
  tab.click("Edit the review by Guest 7, Jun 1, 2026")
  tab.type("Date", "2026-06-02")
  tab.type("Guest", "Zoe")
  tab.type("Hotel", "Inn 20")
  tab.click("Save")
  expect tab.is_visible("Changed Zoe's review, and moved it to Inn 20. No hotel changed its group.")
  expect summaries(tab, "my-1")[0] == "100% in favor: 49 for, 0 against"
  expect summaries(tab, "my-20")[0] == "96% in favor: 49 for, 2 against"
  expect tab.texts(css("#hotel-my-20 .side-complaint figcaption"))[0] == "Zoe, Jun 2026"
}

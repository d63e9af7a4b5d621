import test_tabs { BrowserTab, css, open_tab, role }
import ../acting { add_phrase, correct, sarcasm }
import ../reading_back { listed, summaries }

with test_tabs

test "a new phrase is read in every review, and is kept" {
  tab = open_tab("/")
  tab.click("Phrase list")
  add_phrase(tab, "Noise: Praise", "pin drop")
  expect tab.is_visible("Added “pin drop”. Fig Tree Court joined your shortlist.")
  tab.reload()
  tab.click("Hotels")
  expect summaries(tab, "figtree") == ["100% in favor: 3 for, 0 against"]
}

test "a new complaint is praise where it's denied" {
  tab = open_tab("/?screen=phrases")
  add_phrase(tab, "Noise: Complaints", "peep")
  expect tab.is_visible("Added “peep”. Fig Tree Court joined your shortlist.")
}

test "removing a phrase loses its votes, and Undo brings them back" {
  tab = open_tab("/?screen=phrases")
  tab.click("Remove: peaceful")
  tab.click("Hotels")
  expect summaries(tab, "lantern") == ["75% in favor: 3 for, 1 against"]
  tab.click("Undo")
  expect summaries(tab, "lantern") == ["80% in favor: 4 for, 1 against"]
}

test "never quiet can't be listed as praise" {
  tab = open_tab("/?screen=phrases")
  add_phrase(tab, "Noise: Praise", "never quiet")
  expect tab.has_text(role(:alert), "“never quiet” has a negative in it")
  expect tab.count(css(".chip", showing: "never quiet")) == 0
  expect tab.is_disabled("Restore the original list")
  add_phrase(tab, "Noise: Praise", "hushed")
  expect tab.count(css(".chip", showing: "hushed")) == 1 and tab.count(css(".danger")) == 0
}

test "a phrase that's listed elsewhere moves" {
  tab = open_tab("/?screen=phrases")
  add_phrase(tab, "Any topic: Phrases to skip", "Earplugs")
  expect tab.is_visible("Moved “Earplugs” here. No hotel changed its group.")
  expect tab.texts(css(".chip", showing: "arplugs")) == ["not even earplugs ×", "Earplugs ×"]
}

test "corrections outlast changes to the list, and its restoring" {
  tab = open_tab("/")
  correct(tab, sarcasm, "Noise: Complaint")
  tab.click("Phrase list")
  tab.click("Remove: quiet")
  tab.click("Hotels")
  expect summaries(tab, "lantern") == ["50% in favor: 2 for, 2 against"]
  tab.click("Phrase list")
  tab.click("Restore the original list")
  tab.click("Restore")
  tab.click("Hotels")
  expect summaries(tab, "lantern") == ["60% in favor: 3 for, 2 against"]
  expect listed(tab, "kept").size == 4
}

test "a phrase can be reworded, but isn't lost to a wording that's refused" {
  tab = open_tab("/?screen=phrases")
  tab.click("soundproof")
  add_phrase(tab, "Noise: Praise", "not soundproof")
  expect tab.has_text(role(:alert), "has a negative in it")
  tab.click("soundproof")
  add_phrase(tab, "Noise: Praise", "soundproofed")
  expect tab.is_visible("Removed “soundproof”. Added “soundproofed”. No hotel changed its group.")
}

test "a change that moves several hotels names them all" {
  tab = open_tab("/")
  tab.click("Quiet nights")
  tab.click("A clean room")
  tab.click("Phrase list")
  tab.click("Remove: mold")
  expect tab.is_visible("Removed “mold”. Hotel Tranquil moved to Unknown.")
  add_phrase(tab, "Cleanliness: Complaints", "mold")
  expect tab.is_visible("Added “mold”. Hotel Tranquil moved to Guests complained.")
  add_phrase(tab, "Cleanliness: Complaints", "immaculate")
  expect tab.is_visible(
    "Moved “immaculate” here. Cloister House, Fig Tree Court, Grand Meridian, and Villa Belvedere left your shortlist."
  )
}

test "a phrase that's accepted counts, even with brackets round it or a doubt in it" {
  tab = open_tab("/?screen=phrases")
  add_phrase(tab, "Noise: Praise", "(pin drop)")
  expect tab.is_visible("Added “(pin drop)”. Fig Tree Court joined your shortlist.")
  add_phrase(tab, "Any topic: Praise", "better than expected")
  tab.type("A review to try", "The bed was better than expected.")
  expect tab.texts(css(".votes .badge")) == ["Beds: Praise"]
}

test "two refused phrases in one paste are both named" {
  tab = open_tab("/?screen=phrases")
  tab.paste("Noise: Praise", "never loud, hushed, not a peep")
  expect tab.has_text(role(:alert), "“never loud” has a negative in it")
  expect tab.has_text(role(:alert), "“not a peep” has a negative in it")
}

test "each pasted phrase is either listed or named as refused" {
  set_time_limit(2m)
  pasted = [each("hushed", "never loud"), each("restful", "however"), each("serene", "?!")]
  tab = open_tab("/?screen=phrases")
  tab.paste("Noise: Praise", pasted.join(", "))
  for text in pasted {
    is_listed = tab.count(css(".chip", showing: text)) == 1
    expect is_listed != tab.texts(css(".danger")).any(message => message.contains("“{text}”"))
  }
}

test "listing never quiet as a complaint doesn't let it give way" {
  tab = open_tab("/?screen=phrases")
  add_phrase(tab, "Noise: Complaints", "never quiet")
  tab.type("A review to try", "The street is never quiet, but the rooms are silent.")
  expect tab.texts(css(".votes .badge")) == ["Noise: Both"]
}

// Whether "pin drop" is in the saved list, and whether the hotel that it wins a place for has one.
fn pin_drop_after_reload(tab: BrowserTab) -> (Bool, Bool) {
  tab.reload()
  is_listed = tab.count(css(".chip", showing: "pin drop")) == 1
  tab.click("Hotels")
  is_shortlisted = listed(tab, "kept").has("Fig Tree Court")
  tab.click("Phrase list")
  (is_listed, is_shortlisted)
}

test "restoring the list asks first, and anything but a yes changes nothing" {
  tab = open_tab("/?screen=phrases")
  add_phrase(tab, "Noise: Praise", "pin drop")
  before = tab.stored(:local, "notebook")
  tab.click("Restore the original list")
  expect tab.stored(:local, "notebook") == before
  expect tab.has_text(
    css("dialog"),
    "Your changes to the list will be lost. Your corrections will be kept.",
  )

  match each("decline", "escape", "walk away") {
    "decline" => tab.click("Cancel")
    "escape" => tab.press("escape")
    else => tab.reload()
  }

  expect tab.count(css("dialog")) == 0 and tab.stored(:local, "notebook") == before
  expect pin_drop_after_reload(tab) == (true, true)
}

test "agreeing restores the list, and Undo brings the traveler's own back" {
  tab = open_tab("/?screen=phrases")
  add_phrase(tab, "Noise: Praise", "pin drop")
  tab.click("Restore the original list")
  tab.click("Cancel")
  tab.click("Restore the original list")
  tab.click("Restore")
  expect tab.is_visible("The original list is back. Fig Tree Court left your shortlist.")
  is_undone = each(false, true)
  if is_undone { tab.click("Undo") }
  expect pin_drop_after_reload(tab) == (is_undone, is_undone)
}

test "a correction that another tab makes while the question is open is kept" {
  (asking, other) = (open_tab("/?screen=phrases"), open_tab("/"))
  add_phrase(asking, "Noise: Praise", "pin drop")
  asking.click("Restore the original list")
  correct(other, sarcasm, "Noise: Complaint")
  asking.click("Restore")
  expect pin_drop_after_reload(asking) == (false, false)
  expect asking.is_visible("Corrections 1")
}

import test_tabs { BrowserTab, css, open_blank_tab, open_tab, role }
import ./acting { add_hotel, correct, open_harbor_view, paste, sarcasm }
import ./reading_back { listed, summaries }

with test_tabs

test "the page opens on quiet hotels, with the unknown apart from the complained about" {
  tab = open_tab("/")
  expect listed(tab, "kept") == [
    "Cloister House", "Pension Marguerite", "Weavers' Yard", "The Signal Box", "The Lantern Inn",
  ]
  expect listed(tab, "unknown") == ["Fig Tree Court", "The Salt Loft", "The Customs House"]
  expect listed(tab, "rejected")
    == ["Grand Meridian", "Villa Belvedere", "Capstan Bunkhouse", "Hotel Tranquil"]
  expect tab.texts(css("h2")) == ["Your shortlist 5", "Unknown 3", "Guests complained 4"]
}

test "each hotel's votes are spelled out" {
  tab = open_tab("/")
  expect summaries(tab, "cloister") == ["87% in favor: 7 for, 1 against"]
  expect summaries(tab, "signal") == ["80% in favor: 5 for, 1¼ against"]
  expect summaries(tab, "bunkhouse") == ["16% in favor: 1 for, 5 against"]
  expect tab.texts(css("#hotel-bunkhouse .side-praise .words"))
    == ["Peaceful in February, when nobody is here."]
  expect summaries(tab, "meridian") == ["50% in favor: 4 for, 3 against, 1 both ways"]
  expect summaries(tab, "customs") == ["Only 2¼ of the 3 votes needed: 1 for, 1¼ against"]
  expect tab.texts(css("#group-rejected .badge"))
    == ["Disputed", "Criticized", "Criticized", "Criticized"]
}

test "a meter is drawn from the votes, and is part empty while there are too few" {
  tab = open_tab("/")
  expect tab.attribute(css("#hotel-meridian .meter [data-tone=complaint]"), "style")
    == "width: 37.5%;"
  expect tab.attribute(css("#hotel-figtree .meter [data-tone=praise]"), "style") == "width: 66.6%;"
}

test "a second topic narrows the shortlist, and is still ticked after a reload" {
  tab = open_tab("/")
  tab.click("A good bed")
  tab.reload()
  expect listed(tab, "kept") == ["Weavers' Yard", "The Signal Box", "The Lantern Inn"]
  expect summaries(tab, "weavers")
    == ["83% in favor: 5 for, 1 against", "84% in favor: 4 for, ¾ against"]
  expect listed(tab, "rejected").has("Cloister House")
}

test "the shortlist can be sorted by price" {
  tab = open_tab("/")
  tab.type("Sort by", "Lowest price")
  expect listed(tab, "kept") == [
    "Pension Marguerite", "The Signal Box", "The Lantern Inn", "Weavers' Yard", "Cloister House",
  ]
}

test "the topics, the order and the standard are each saved without losing the others" {
  (first, second) = (open_tab("/"), open_tab("/"))
  first.click("A good bed")
  second.type("Sort by", "Lowest price")
  first.click("What's enough?")
  first.type("Votes needed", "2")
  second.click("A clean room")
  first.reload()
  expect ["Quiet nights", "A good bed", "A clean room"].all(wish => first.is_checked(wish))
  expect first.value("Sort by") == "price"
  expect first.has_text(css("#group-kept header"), "At least 2 votes")
}

test "with nothing ticked, all the hotels are listed with all their topics" {
  tab = open_tab("/")
  tab.click("Quiet nights")
  expect tab.texts(css("h2")) == ["All hotels 12"]
  expect summaries(tab, "saltloft").size == 6
  expect summaries(tab, "saltloft").last() == "No votes, and it takes 3"
}

test "an empty shortlist says what to do" {
  tab = open_tab("/")
  for wish in ["A good bed", "Wi-Fi that works", "A good breakfast"] { tab.click(wish) }
  expect listed(tab, "kept") == []
  expect tab.has_text(css("#group-kept"), "Untick a topic")
}

test "the tip about sarcasm goes once the sentence is corrected" {
  tab = open_tab("/")
  expect tab.count(css(".tip")) == 1
  correct(tab, sarcasm, "Noise: Complaint")
  expect tab.count(css(".tip")) == 0
}

test "every screen fits a phone" {
  set_time_limit(120s)
  tab = open_tab("/")
  tab.resize(360, 740)
  correct(tab, sarcasm, "Noise: Complaint")
  for screen in ["Compare", "Phrase list", "Corrections 1", "Hotels"] {
    tab.click(screen)
    expect not tab.overflows_horizontally(css("html"))
  }

  tab.click("All the evidence for The Signal Box")
  expect not tab.overflows_horizontally(css("dialog"))
}

test "saved data that's damaged gives way to the defaults" {
  tab = open_blank_tab()
  tab.store(:local, "wishes", `{"standard":{"least_mentions":0}}`)
  tab.store(:local, "notebook", "[")
  tab.visit("/")
  expect listed(tab, "kept").size == 5
}

// All that the page saves. A case's name is its key, and `wrong` is JSON that doesn't fit it.
table Slot | contents: Str                                 | wrong: Str {
  hotels   | "hotels, with their reviews and corrections," | `{"hotels":[[1,{"name":""}]]}`
  notebook | "corrections and phrases"                     | `{"own_phrases":{"phrases":[{"text":7}]}}`
  wishes   | "ticks and settings"                          | `{"standard":{"least_mentions":0}}`
}

fn change(tab: BrowserTab, slot: Slot) {
  match slot {
    :notebook => correct(tab, "So quiet that I could hear my own watch.", "Noise: Both")
    :hotels => {
      tab.click("My hotels")
      add_hotel(tab, "Inn {tab.count(css(".night li"))}")
      tab.click("Port Marlow")
    }
    :wishes => tab.click("A good bed")
  }
}

// Unlike adding one, this needs no switch, and so saves no setting.
fn edit_hotel_by_link(tab: BrowserTab) {
  tab.visit("/?hotel=my-1")
  tab.click("Edit Inn 0")
  tab.type("Dollars a night", "90")
  tab.click("Save")
  tab.click("Close")
}

fn warning(slot: Slot, exception: Str = "") -> Text {
  "Your saved {slot.contents} couldn't be read, so the page is using the defaults for those{exception}. Your next change to them will replace what was saved."
}

fn warnings(tab: BrowserTab) -> List<Text> { tab.texts(css("main > [role=alert]")) }

fn expect_on_every_screen(tab: BrowserTab, expected: List<Text>) {
  for screen in ["Compare", "Phrase list", "Corrections", "Hotels"] {
    tab.click(screen)
    expect warnings(tab) == expected
  }
}

test "corrections that were cut short are said to be unreadable, until the next is saved" {
  tab = open_tab("/")
  correct(tab, sarcasm, "Noise: Complaint")
  whole = tab.stored(:local, "notebook") else panic("it was just saved")
  damaged = whole[..whole.size - 1]
  tab.store(:local, "notebook", damaged)
  tab.reload()
  expect_on_every_screen(tab, [warning(:notebook)])

  tab.click("A good bed")
  tab.reload()
  expect warnings(tab) == [warning(:notebook)] and tab.stored(:local, "notebook") == damaged

  change(tab, :notebook)
  expect warnings(tab) == []
  tab.reload()
  expect warnings(tab) == [] and tab.is_visible("Corrections 1")
}

test "with nothing saved there's no warning, and opening the page saves nothing" {
  tab = open_tab("/")
  expect_on_every_screen(tab, [])
  expect tab.stored_keys(:local) == []
}

test "a warning names whatever can't be read, which is left alone until a change replaces it" {
  set_time_limit(5m)
  slot = each(Slot.all)
  damaged = each("", "\{", "null", "[]", slot.wrong)
  tab = open_tab("/")
  change(tab, :hotels)
  tab.store(:local, slot.name, damaged)
  tab.reload()
  for other in Slot.all.filter(it => it != slot) {
    if other == :hotels { edit_hotel_by_link(tab) } else { change(tab, other) }
  }

  expect warnings(tab) == [warning(slot)] and tab.stored(:local, slot.name) == damaged
  change(tab, slot)
  expect warnings(tab) == []
}

test "all that the page saves has its warning on every screen" {
  tab = open_tab("/")
  for slot in Slot.all { change(tab, slot) }
  expect tab.stored_keys(:local) == Slot.all.map(slot => Text(slot.name))

  for key in tab.stored_keys(:local) { tab.store(:local, key, "\{") }
  tab.reload()
  expect_on_every_screen(tab, Slot.all.map(slot => warning(slot)))
}

const remembered = ", apart from what this tab remembers"

test "the warning outlasts a change that couldn't be saved" {
  slot = each(Slot.all)
  tab = open_blank_tab()
  tab.store(:local, slot.name, "\{")
  tab.visit("/")
  tab.set_storage_full(true)
  change(tab, slot)
  expect warnings(tab) == [warning(slot, exception: remembered)]
  tab.reload()
  expect warnings(tab) == [warning(slot)] and tab.stored(:local, slot.name) == "\{"
}

test "a tab that's open warns of damage as it happens, and stops once another tab saves" {
  slot = each(Slot.all)
  first = open_tab("/")
  change(first, slot)
  first.store(:local, slot.name, "\{")
  expect warnings(first) == [warning(slot, exception: remembered)]

  second = open_tab("/")
  expect warnings(second) == [warning(slot)]
  change(second, slot)
  expect warnings(first) == [] and warnings(second) == []
}

test "a correction of a review that has gone can still be removed" {
  tab = open_blank_tab()
  spot = `{"review_id":9,"sentence":"Gone.","topic":"noise"}`
  tab.store(:local, "notebook", `{"corrections":{"stances":[[` + spot + `,"praise"]]}}`)
  tab.visit("/?screen=corrections")
  expect tab.is_visible("This review is no longer listed.")
  tab.click("Remove the correction on Noise: Gone.")
  expect tab.is_visible("Check The Lantern Inn")
}

test "random use breaks nothing" {
  set_time_limit(5m)
  tab = open_tab(each("/", "/?screen=phrases", "/?screen=compare", "/?hotel=customs"))
  tab.run_random_steps(40)
}

test "my hotels fit a phone too, with the longest words" {
  set_time_limit(120s)
  (name, word) = ("W".repeat(60), "W".repeat(200))
  tab = open_tab("/")
  tab.resize(360, 740)
  tab.click("My hotels")
  add_hotel(tab, name)

  // The toast for the new hotel is still up, and mustn't cover this form's button.
  paste(tab, "2026-11-03 {name}\nQuiet {word}.", hotel: name)
  correct(tab, "Quiet {word}.", "Noise: Both")
  tab.reload()
  for screen in ["Corrections 1", "Hotels", "Compare"] {
    tab.click(screen)
    expect not tab.overflows_horizontally(css("html"))
  }

  tab.click("{name}, Noise: Unknown")
  expect not tab.overflows_horizontally(css("dialog"))
  tab.click(role(:tab, "All reviews"))
  expect not tab.overflows_horizontally(css("dialog"))
  tab.click("Delete {name}")
  expect not tab.overflows_horizontally(css("dialog.confirm"))
}

test "random use of my hotels breaks nothing" {
  set_time_limit(5m)
  tab = open_harbor_view()
  tab.visit(each("/", "/?hotel=my-1"))
  tab.run_random_steps(40)
}

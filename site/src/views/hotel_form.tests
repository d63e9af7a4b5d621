import test_tabs { css, open_tab }
import ../acting { add_hotel, open_empty_harbor_view }
import ../reading_back { listed, refusals, summaries }

with test_tabs

test "with no hotels yet, the finder and Compare say how to begin" {
  tab = open_tab(each("/", "/?screen=compare"))
  expect not tab.is_visible("Add a hotel") and tab.count(css("[aria-label^=Edit]")) == 0
  tab.click("My hotels")
  expect tab.texts(css("h2")) == ["You have no hotels yet"]
  add_hotel(tab, "Harbor View")
  expect tab.is_visible("Added Harbor View.")
  tab.click("Undo")
  expect tab.texts(css("h2")) == ["You have no hotels yet"]
}

test "a new hotel is unknown, and has the street to itself" {
  tab = open_empty_harbor_view()
  tab.reload()
  expect listed(tab, "unknown") == ["Harbor View"] and tab.count(css("h3")) == 1
  expect summaries(tab, "my-1") == ["No votes, and it takes 3"]
  expect tab.texts(css("#hotel-my-1 .about p")) == ["$120 a night"]
  expect tab.texts(css(".night .name")) == ["Harbor View"]
}

test "a hotel can be edited, and that can be undone" {
  tab = open_empty_harbor_view()
  tab.click("Edit Harbor View")
  expect tab.value("Name") == "Harbor View" and tab.value("Dollars a night") == "120"
  tab.type("Name", "HARBOR VIEW")
  tab.type("Area (optional)", "The Docks")
  tab.click("It was renovated")
  tab.type("When it ended", "2026-03-05")
  tab.type("What was done", "New windows")
  tab.click("Affected Noise")
  tab.click("Save")
  expect tab.is_visible("Changed HARBOR VIEW. No hotel changed its group.")
  expect tab.texts(css("#hotel-my-1 .about p"))
    == ["The Docks", "$120 a night", "New windows, Mar 5, 2026"]
  tab.click("Undo")
  expect tab.texts(css("#hotel-my-1 .about :is(h3, p)")) == ["Harbor View", "$120 a night"]
}

test "a refusal says why, and keeps what was typed" {
  tab = open_empty_harbor_view()
  add_hotel(tab, "harbor view", price: "0")
  expect refusals(tab) == ["The price has to be in whole dollars, from 1 to 9,999."]
  expect tab.value("Name") == "harbor view" and tab.value("Dollars a night") == "0"

  tab.type("Dollars a night", "90")
  tab.click("Save")
  expect refusals(tab) == ["You already have a hotel with that name."]

  tab.type("Name", "Bell")
  tab.click("It was renovated")
  tab.type("When it ended", "2026-03-05")
  tab.type("What was done", "New windows")
  tab.click("Save")
  expect refusals(tab) == ["Tick at least one topic that the renovation affected."]
  expect tab.value("When it ended") == "2026-03-05" and tab.value("What was done") == "New windows"
  tab.click("Cancel")
  expect tab.texts(css("h3")) == ["Harbor View"]
}

test "two tabs can't add the same name" {
  first = open_empty_harbor_view()
  second = open_tab("/")
  second.click("Add a hotel")
  second.type("Name", "bell")
  second.type("Dollars a night", "80")
  add_hotel(first, "Bell")
  second.click("Save")
  expect refusals(second) == ["You already have a hotel with that name."]
  expect second.value("Name") == "bell"
}

test "a direction mark doesn't make a name new" {
  tab = open_empty_harbor_view()
  add_hotel(tab, "Harbor\u{200e} View")
  expect refusals(tab) == ["You already have a hotel with that name."]
}

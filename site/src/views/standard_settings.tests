import test_tabs { css, open_tab }
import ../reading_back { listed, summaries }

with test_tabs

test "asking for fewer votes settles some of the unknown hotels, either way" {
  tab = open_tab("/")
  tab.click("What's enough?")
  tab.type("Votes needed", "2")
  expect listed(tab, "unknown") == ["The Salt Loft"]
  expect listed(tab, "kept").has("Fig Tree Court")
    and listed(tab, "rejected").has("The Customs House")
}

test "asking for a larger share shortens the list, until it's put back" {
  tab = open_tab("/")
  tab.click("What's enough?")
  tab.type("Share in favor", "85")
  tab.reload()
  expect listed(tab, "kept") == ["Cloister House"]
  expect tab.has_text(css("#group-kept header"), "with 85% or more in favor")
  tab.click("What's enough?")
  tab.click("Back to the usual")
  expect listed(tab, "kept").size == 5
}

test "the discount cuts both ways" {
  tab = open_tab("/")
  tab.click("What's enough?")
  tab.type("Before a renovation", "a full vote")
  expect summaries(tab, "signal") == ["50% in favor: 5 for, 5 against"]
  expect summaries(tab, "belvedere") == ["60% in favor: 6 for, 4 against"]
  expect listed(tab, "rejected").has("The Customs House")
  tab.type("Before a renovation", "nothing")
  expect summaries(tab, "signal") == ["100% in favor: 5 for, 0 against"]
  expect summaries(tab, "belvedere") == ["0% in favor: 0 for, 4 against"]
}

test "changing one setting keeps another that a second tab saved unheard" {
  tab = open_tab("/")
  tab.store(:local, "wishes", `{"standard":{"least_percent":90}}`, is_heard: false)
  tab.click("What's enough?")
  tab.type("Votes needed", "2")
  tab.reload()
  expect tab.texts(css("#group-kept > header p"))
    == ["At least 2 votes on each topic that you ticked, with 90% or more in favor."]
}

test "each control changes its own setting alone, in the newest saved wishes" {
  saved = `{"ticked":["beds"],"standard":{"least_mentions":5,"least_percent":90,"discount":"half"},"order":"price","chosen_set":"mine"}`
  (control, typed, from, to) = each(
    ("Votes needed", "2", ":5", ":2"),
    ("Share in favor", "60", ":90", ":60"),
    ("Before a renovation", "nothing", "half", "nothing"),
    ("Sort by", "Strongest evidence", "price", "evidence"),
  )
  tab = open_tab("/")
  tab.type("Sort by", "Lowest price")
  tab.click("What's enough?")
  tab.store(:local, "wishes", saved, is_heard: false)
  tab.type(control, typed)
  expect tab.stored(:local, "wishes") == saved.replace(from, to)
}

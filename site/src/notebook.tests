import test_tabs { css, open_blank_tab, open_tab, role, wait }
import ./acting { add_phrase, sarcasm }
import ./reading_back { listed, listed_corrections }

with test_tabs

// What another tab would save for one correction.
const other_work =
  `{"corrections":{"stances":[[{"review_id":9,"sentence":"Gone.","topic":"noise"},"praise"]]}}`

test "Undo keeps what another tab saved unheard before the change" {
  tab = open_tab("/")
  tab.store(:local, "notebook", other_work, is_heard: false)
  acting.correct(tab, sarcasm, "Noise: Complaint")
  tab.click("Undo")
  expect listed_corrections() == ["Gone. Praise"]
}

test "Undo keeps what another tab saved unheard after the change" {
  tab = open_tab("/")
  acting.correct(tab, sarcasm, "Noise: Complaint")
  tab.store(:local, "notebook", other_work, is_heard: false)
  tab.click("Undo")
  expect tab.is_visible("That can't be undone, since another tab has made a change.")
  expect listed_corrections() == ["Gone. Praise"]
}

test "a change that can't be saved says so, and can still be undone" {
  tab = open_tab("/")
  tab.set_storage_full(true)
  acting.correct(tab, sarcasm, "Noise: Complaint")
  expect tab.has_text(role(:alert), "Your changes couldn't be saved on this device.")
  expect not listed(tab, "kept").has("The Lantern Inn")
  tab.click("Undo")
  expect listed(tab, "kept").has("The Lantern Inn")
}

test "Undo brings back a list that was thrown away, and that's saved" {
  tab = open_tab("/?screen=phrases")
  add_phrase(tab, "Noise: Praise", "pin drop")
  tab.click("Restore the original list")
  tab.click("Restore")
  expect tab.is_visible("The original list is back. Fig Tree Court left your shortlist.")
  tab.click("Undo")
  tab.reload()
  tab.click("Hotels")
  expect listed(tab, "kept").has("Fig Tree Court")
}

test "a notebook that an earlier build saved is still read" {
  tab = open_blank_tab()
  spot = `{"review_id":402,"sentence":"` + sarcasm + `","topic":"noise"}`
  phrase = `{"text":"quiet","meaning":{"topic":"noise","tone":"praise"}}`
  tab.store(
    :local,
    "notebook",
    `{"corrections":{"stances":[[`
      + spot
      + `,"mixed"]]},"own_phrases":{"phrases":[`
      + phrase
      + `]}}`,
  )
  tab.visit("/?screen=phrases")
  expect tab.count(css(".chip")) == 1
  tab.click("Corrections 1")
  expect tab.texts(css("main .source")) == ["The Lantern Inn · Dev, Nov 2026"]
  expect tab.texts(css("main .verdict")) == ["Noise: the reader says Praise and you say Both"]
}

test "a list that was edited doesn't gain the phrases that the original has gained since" {
  tab = open_blank_tab()
  edited =
    `{"own_phrases":{"phrases":[{"text":"noise","meaning":{"topic":"noise","tone":"complaint"}}]}}`
  tab.store(:local, "notebook", edited)
  tab.visit("/?screen=phrases")
  tab.type("A review to try", "No noise insulation.")
  expect tab.texts(css(".votes .badge")) == ["Noise: Praise"]
  expect tab.count(css(".chip")) == 1 and tab.stored(:local, "notebook") == edited
}

test "settings that an earlier build saved are still read, and show the town" {
  tab = open_blank_tab()
  tab.store(:local, "wishes", `{"ticked":["noise","beds"],"order":"price"}`)
  tab.visit("/")
  expect listed(tab, "kept") == ["The Signal Box", "The Lantern Inn", "Weavers' Yard"]
}

test "Undo goes after about ten seconds" {
  tab = open_tab("/")
  acting.correct(tab, sarcasm, "Noise: Complaint")
  wait(9s)
  expect tab.is_visible("Undo")
  wait(2s)
  expect not tab.is_visible("Undo")
}

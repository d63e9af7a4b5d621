import test_tabs { css, open_tab }
import ./acting { add_hotel, five_reviews, open_harbor_view, paste, sarcasm, sixty_percent }
import ./reading_back { summaries }

with test_tabs

test "a correction of my hotel leaves the same review of another alone" {
  tab = open_harbor_view()
  add_hotel(tab, "Bell")
  paste(tab, five_reviews, hotel: "Bell")
  tab.click("All the evidence for Bell")
  tab.click("Misread? Peaceful garden.")
  tab.click("Noise: Complaint")
  expect tab.texts(css(".preview p"))
    == ["Bell would stay under Guests complained.", "Noise · 40% in favor: 2 for, 3 against"]
  tab.click("Save")
  tab.reload()
  expect summaries(tab, "my-2") == ["40% in favor: 2 for, 3 against"]
  expect summaries(tab, "my-1") == [sixty_percent]
}

test "Corrections has both sets, but moves are only reported for the chosen one" {
  tab = open_harbor_view()
  acting.correct(tab, "It was never quiet.", "Noise: Praise")
  expect tab.is_visible("Corrected. Harbor View joined your shortlist.")
  tab.visit("/?hotel=lantern")
  acting.correct(tab, sarcasm, "Noise: Complaint")
  expect tab.is_visible("Corrected.")
  tab.click("Close")
  tab.click("Corrections 2")
  expect tab.texts(css("main .source"))
    == ["Harbor View · Ben, Mar 2026", "The Lantern Inn · Dev, Nov 2026"]
  tab.click("Remove the correction on Noise: It was never quiet.")
  expect tab.is_visible("Correction removed. Harbor View left your shortlist.")
}

test "a sentence that goes while it's being corrected says so, and can't be saved" {
  tab = open_harbor_view()
  tab.click("Misread? The bar was loud.")
  tab.click("Noise: Praise")
  other = open_tab("/")
  if each(true, false) {
    tab.click("Undo")
    paste(other, five_reviews.replace("Lena", "Nina"))
  } else {
    paste(other, "2026-02-14 Lena\nThe pub was loud.")
  }

  expect tab.texts(css(".preview p"))
    == ["This sentence has been deleted or replaced, so it can't be corrected."]
  expect tab.is_disabled("Save")
}

test "a correction is refused if another tab has replaced its sentence unheard" {
  tab = open_harbor_view()
  replaced = (tab.stored(:local, "hotels") else panic("it was just saved")).replace("bar", "pub")
  tab.store(:local, "hotels", replaced, is_heard: false)
  acting.correct(tab, "The bar was loud.", "Noise: Praise")
  expect tab.is_visible("That's no longer there. It may have been changed in another tab.")
  expect tab.stored(:local, "hotels") == replaced
}

test "a correction is refused if its review's id has gone to another guest unheard" {
  tab = open_harbor_view()
  lenas = tab.stored(:local, "hotels") else panic("it was just saved")
  ninas = lenas.replace("Lena", "Nina").replace("lena", "nina")
  tab.store(:local, "hotels", ninas, is_heard: false)
  acting.correct(tab, "The bar was loud.", "Noise: Praise")
  expect tab.is_visible("That's no longer there. It may have been changed in another tab.")
  expect tab.stored(:local, "hotels") == ninas
}

test "hotels that can't be read leave no corrections for those that replace them" {
  tab = open_harbor_view()
  acting.correct(tab, "It was never quiet.", "Noise: Praise")
  tab.store(:local, "hotels", "\{")
  tab.reload()
  add_hotel(tab, "Harbor View")
  paste(tab, five_reviews)
  expect summaries(tab, "my-1") == [sixty_percent]
}

test "praise that's lost beside a question says why, and can be corrected to praise" {
  tab = open_harbor_view()
  paste(tab, "2026-12-01 Zoe\nNo noise at all\nWould I go back? Yes.")
  expect summaries(tab, "my-1") == [sixty_percent]
  tab.visit("/?hotel=my-1&topic=noise")
  expect tab.texts(css("dialog .side-neither .words")) == ["No noise at all"]

  tab.click("Misread? No noise at all")
  expect tab.texts(css(".explanation li"))
    == ["Noise: “No noise” may be part of the question beside it, so it doesn't count."]
  expect tab.is_checked("Noise: Neither")
  tab.click("Noise: Praise")
  tab.click("Save")
  expect summaries(tab, "my-1") == ["66% in favor: 4 for, 2 against"]

  tab.visit("/?screen=corrections")
  expect tab.texts(css("main .verdict")) == ["Noise: the reader says Neither and you say Praise"]
}

const three_in_favor = """
  2026-11-03 Maria
  Quiet. Comfy bed. Quiet.
  2026-10-12 Tom
  Very quiet.
  2026-09-20 Aiko
  Silent.
  """

test "a sentence that a review has twice is corrected once, in both places" {
  tab = open_harbor_view(reviews: three_in_favor)
  tab.visit("/?hotel=my-1&topic=all")
  tab.click(css(".reviews li:first-child .sentence:last-child button"))
  for control in ["Noise: Complaint", "Save"] { tab.click(control) }
  expect tab.is_visible("Corrected. Harbor View left your shortlist.")
  expect tab.texts(css(".reviews .sentence:has(.badge) .words")) == ["Quiet.", "Quiet."]
  expect tab.texts(css(".reviews .badge")) == List.filled(2, Text("You said Noise: Complaint"))
  tab.click("Close")
  expect tab.is_visible("Corrections 1")
  expect summaries(tab, "my-1") == ["66% in favor: 2 for, 1 against"]
}

test "while the town is chosen, a change to my hotel is made but reports no move" {
  tab = open_harbor_view(reviews: three_in_favor)
  tab.click("Port Marlow")
  tab.visit("/?hotel=my-1&topic=all")
  acting.correct(tab, "Silent.", "Noise: Complaint")
  expect tab.is_visible("Corrected.")
  tab.click("Delete the review by Tom, Oct 12, 2026")
  expect tab.is_visible("Deleted Tom's review.")
  for control in ["Close", "My hotels"] { tab.click(control) }
  expect summaries(tab, "my-1") == ["Only 2 of the 3 votes needed: 1 for, 1 against"]
}

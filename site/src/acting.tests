// Ways for the page tests to act as a traveler does, and the reviews that they act on.
import test_tabs { BrowserTab, open_tab }

pub const sarcasm = "Wonderfully quiet, for anyone who sleeps through a brass band."

// `choice` is a radio button's label, such as "Noise: Complaint".
pub fn correct(tab: BrowserTab, sentence: Str, choice: Str) {
  tab.click("Misread? {sentence}")
  tab.click(choice)
  tab.click("Save")
}

// `field` is a box's label, such as "Noise: Praise".
pub fn add_phrase(tab: BrowserTab, field: Str, text: Str) {
  tab.type(field, text)
  tab.press_in(field, "enter")
}

pub fn add_hotel(tab: BrowserTab, name: Str, price: Str = "120") {
  tab.click("Add a hotel")
  tab.type("Name", name)
  tab.type("Dollars a night", price)
  tab.click("Save")
}

pub fn paste(tab: BrowserTab, text: Str, hotel: Str = "Harbor View") {
  tab.click("Paste reviews of {hotel}")
  tab.type("Reviews", text)
  tab.click("Add reviews")
}

pub const five_reviews = """
  2026-11-03 Maria
  Very quiet room.

  Silent all night.
  2026-10-12 Tom
  We never heard any noise. Amazing bed.
  2026-09-20 Aiko
  Peaceful garden.
  2026-03-05 Ben
  It was never quiet.
  2026-02-14 Lena
  The bar was loud.
  """

pub const sixty_percent = "60% in favor: 3 for, 2 against"

// Harbor View, whose id is "my-1", is the traveler's only hotel, and has no reviews.
pub fn open_empty_harbor_view() -> BrowserTab {
  tab = open_tab("/")
  tab.click("My hotels")
  add_hotel(tab, "Harbor View")
  tab
}

pub fn open_harbor_view(reviews: Str = five_reviews) -> BrowserTab {
  tab = open_empty_harbor_view()
  paste(tab, reviews)
  tab
}

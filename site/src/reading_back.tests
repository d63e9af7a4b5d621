// Ways for the page tests to read what's shown.
import test_tabs { BrowserTab, css }

// The hotels in "kept", "unknown" or "rejected", in order.
pub fn listed(tab: BrowserTab, group: Str) -> List<Text> { tab.texts(css("#group-{group} h3")) }

pub fn summaries(tab: BrowserTab, hotel: Str) -> List<Text> {
  tab.texts(css("#hotel-{hotel} .summary"))
}

pub const sarcasm = "Wonderfully quiet, for anyone who sleeps through a brass band."

// `choice` is a radio button's label, such as "Noise: Complaint".
pub fn correct(tab: BrowserTab, sentence: Str, choice: Str) {
  tab.click("Misread? {sentence}")
  tab.click(choice)
  tab.click("Save")
}

pub fn add_hotel(tab: BrowserTab, name: Str, price: Str = "120") {
  tab.click("Add a hotel")
  tab.type("Name", name)
  tab.type("Dollars a night", price)
  tab.click("Save")
}

pub fn refusals(tab: BrowserTab) -> List<Text> { tab.texts(css("dialog form [role=alert]")) }

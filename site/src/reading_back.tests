// Ways for the page tests to read what's shown.
import test_tabs { BrowserTab, css, open_tab }

// The hotels in "kept", "unknown" or "rejected", in order.
pub fn listed(tab: BrowserTab, group: Str) -> List<Text> { tab.texts(css("#group-{group} h3")) }

pub fn summaries(tab: BrowserTab, hotel: Str) -> List<Text> {
  tab.texts(css("#hotel-{hotel} .summary"))
}

pub fn refusals(tab: BrowserTab) -> List<Text> { tab.texts(css("dialog form [role=alert]")) }

// The saved corrections, as a new tab lists them. Each is a sentence and what the traveler says of
// it.
pub fn listed_corrections() -> List<Text> {
  tab = open_tab("/?screen=corrections")
  quoted = tab.texts(css("main q"))
  said = tab.texts(css("main .verdict .badge:last-child"))
  tab.close()
  List.filled_by(quoted.size, at => "{quoted[at]} {said[at]}")
}

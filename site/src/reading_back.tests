// Ways for the page tests to read what's shown.
import test_tabs { BrowserTab, css }

// The hotels in "kept", "unknown" or "rejected", in order.
pub fn listed(tab: BrowserTab, group: Str) -> List<Text> { tab.texts(css("#group-{group} h3")) }

pub fn summaries(tab: BrowserTab, hotel: Str) -> List<Text> {
  tab.texts(css("#hotel-{hotel} .summary"))
}

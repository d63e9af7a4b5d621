import test_tabs { css, open_tab }
import ../acting { open_harbor_view, paste }
import ../rules/hotels { Review }

fn scale_for(dates: [Date]) -> Scale? {
  reviews = dates.map(date => Review { id: 1, guest: "Ann", date, text: "Quiet." })
  scale_of([Hotel { id: "inn", name: "Inn", area: "", price: 1, brochure: "", reviews }])
}

test "any dates get a scale that holds them, with a few ticks" (first: Date, last: Date) {
  scale = scale_for([first, last]) else panic("there are reviews")
  expect 1 <= scale.ticks.size <= most_ticks + 1
  expect [first, last].all(date => scale.first_day < date.day_number() < scale.last_day)
}

test "so do the earliest and the latest that can be pasted" {
  ends = ["0000-01-01", "9999-12-31"].filter_map(text => Date.parse(text))
  expect scale_for(ends)?.ticks.size == 5
  expect scale_for([each(ends)]) is not none and scale_for([]) is none
}

test "the town's scale is in quarters" with test_tabs {
  tab = open_tab("/?hotel=belvedere&topic=noise")
  expect tab.texts(css(".tick")) == ["Oct", "2026", "Apr", "Jul", "Oct", "2027"]
}

test "my hotels have a scale of their own, which grows with their reviews" with test_tabs {
  tab = open_harbor_view()
  tab.click("All the evidence for Harbor View")

  // The scale is the 322 days from January 15, 2026, and Ben's March 5 is day 49.
  expect tab.attribute(css(".vote[data-tip^=Ben]"), "style") == "left: 15.2%;"
  expect tab.texts(css(".tick")) == ["Apr", "Jul 2026", "Oct"]
  paste(tab, "2019-06-01 Old\nQuiet.")
  expect tab.texts(css(".tick")) == ["2020", "2022", "2024", "2026"]
}

import test_tabs { css, open_tab }

with test_tabs

test "a row has the hotel's share on each topic" {
  tab = open_tab("/?screen=compare")
  expect tab.texts(css("tbody tr:has([aria-label^=Pension]) td"))
    == ["Pension Marguerite", "$74", "83%", "50%", "0%", "100%", "Unknown", "100%"]
  expect tab.texts(css(".hotel")).first() == "Capstan Bunkhouse"
}

test "a column sorts by its share, and leaves the unknown hotels to the end" {
  tab = open_tab("/?screen=compare")
  noise = css(".share[aria-label*=Noise]")
  known: List<Text> = ["12%", "16%", "27%", "50%", "80%", "80%", "83%", "83%", "87%"]
  tab.click("Noise")
  expect tab.texts(noise) == known + ["Unknown", "Unknown", "Unknown"]
  tab.click("Noise")
  expect tab.texts(noise) == known.reversed() + ["Unknown", "Unknown", "Unknown"]
}

test "each column is sorted by its own topic" {
  tab = open_tab("/?screen=compare")
  topic = each(Topic.all)
  tab.click(topic.label)
  shares = tab.texts(css(".share[aria-label*='{topic.label}:']"))
  expect shares.size == 12 and shares.is_sorted_by(it => it.trim_suffix("%").to_int() else 101)
}

test "a share opens its quotes, and closing them comes back to the table" {
  tab = open_tab("/?screen=compare")
  tab.click("Pension Marguerite, Showers: 0%")
  expect tab.texts(css("dialog .summary")) == ["0% in favor: 0 for, 4 against"]
  tab.click("Close")
  expect tab.address() == "/?screen=compare"
}

test "a share has the color of its standing" {
  tab = open_tab("/?screen=compare")
  expect tab.texts(css(".share[aria-label*=Noise][data-tone=criticized]")) == ["16%", "12%", "27%"]
  expect tab.texts(css(".share[aria-label*=Noise][data-tone=disputed]")) == ["50%"]
}

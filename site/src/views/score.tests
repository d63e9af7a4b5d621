import test_tabs { css, open_tab }

with test_tabs

test "a meter has a part for each kind of vote, and a notch at the share that's asked for" {
  tab = open_tab("/")
  tab.click("What's enough?")
  tab.type("Share in favor", "85")
  expect tab.attribute(css("#hotel-meridian .meter [data-tone=praise]"), "style") == "width: 50%;"
  expect tab.attribute(css("#hotel-meridian .meter [data-tone=mixed]"), "style") == "width: 12.5%;"
  expect tab.attribute(css("#hotel-meridian .notch"), "style") == "left: 85%;"
  expect tab.count(css("#hotel-figtree .notch")) == 0
}

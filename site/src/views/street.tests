import test_tabs { css, open_tab }

with test_tabs

test "the lights are on in just the hotels on the shortlist" {
  tab = open_tab("/")
  lit = css(".night li:has(.facade-kept) .name")
  expect tab.texts(lit) == [
    "Cloister House", "The Signal Box", "The Lantern Inn", "Pension Marguerite", "Weavers' Yard",
  ]
  expect tab.texts(css(".night li:has(.facade-unknown) .name"))
    == ["Fig Tree Court", "The Salt Loft", "The Customs House"]
  expect tab.texts(css(".legend a")) == ["5 shortlisted", "3 unknown", "4 complained about"]
  tab.click("A good bed")
  expect tab.texts(lit) == ["The Signal Box", "The Lantern Inn", "Weavers' Yard"]
}

import test_tabs { css, open_tab }
import ../acting { correct, sarcasm }
import ../reading_back { listed }

with test_tabs

test "an empty list points to a sentence to correct, and then lists it" {
  tab = open_tab("/?screen=corrections")
  tab.click("Check The Lantern Inn")
  correct(tab, sarcasm, "Noise: Complaint")
  tab.click("Close")
  expect tab.texts(css("main q")) == [sarcasm]
  expect tab.texts(css("main .source")) == ["The Lantern Inn · Dev, Nov 2026"]
  expect tab.texts(css("main .verdict")) == ["Noise: the reader says Praise and you say Complaint"]
  expect tab.is_visible("Corrections 1")
}

test "a sentence that was moved between topics has two corrections, which go separately" {
  tab = open_tab("/")
  tab.click("Misread? {sarcasm}")
  tab.click("Noise: Complaint")
  tab.click("Beds: Both")
  tab.click("Save")
  tab.click("Corrections 2")
  tab.click("Remove the correction on Noise: {sarcasm}")
  expect tab.texts(css("main .verdict")) == ["Beds: the reader says Neither and you say Both"]
  tab.click("Hotels")
  expect listed(tab, "kept").has("The Lantern Inn")
}

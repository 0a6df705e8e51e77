import test_tabs { css }
import ../playing { set_out }

with test_tabs

test "the rules can be read in the middle of a flashback, without losing it" {
  tab = set_out()
  tab.click("Borrowed some planks")
  tab.click("How to play")
  expect tab.has_text(css("dialog"), "12 hours, 14 coins and room for 9 crates")
  tab.press("escape")
  expect tab.count(css("dialog")) == 0 and tab.is_visible("When was that?")
}

test "the rules explain each term of looking ahead, and open at their top on a phone" {
  tab = set_out()
  tab.resize(360, 640)
  tab.click("How to play")
  expect tab.bounding_box(css("dialog h2")).y > 0.0
  for term in [
    "With us", "good for only one", "Could still remember", "Nothing in sight", "Also helps with",
    "Or keep it for", "Whenever it was", "At this time", "Leave the most room",
  ] {
    expect tab.has_text(css("dialog"), term)
  }
}

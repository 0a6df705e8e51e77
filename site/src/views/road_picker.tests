import test_tabs { css }
import ../playing { remember, resume, saved_in, set_out }
import ../rules/helpers { fixed, save_after }

with test_tabs

test "changing roads in the middle warns first, and then clears yesterday" {
  tab = set_out()
  remember(tab, "Borrowed some planks", "9:00–10:00")
  tab.click("Bought fireworks")
  tab.click("Road 1 of 40")
  expect tab.is_visible("Choosing one ends the trip that you're on.")
  tab.click("Road 2, best 0 stars")
  expect tab.texts(css(".yesterday .gauges dd")) == ["12 h", "14 of 14", "9 of 9"]
  expect tab.texts(css(".lacks li")) == ["No compass"]
}

test "a road can be chosen by keyboard alone" {
  tab = resume(save_after(8, [fixed(:magnet, 9)]))
  tab.press_in("Road 8 of 40", "enter")
  for key in ["tab", "tab", "enter"] { tab.press(key) }
  expect saved_in(tab) == save_after(2, [])
}

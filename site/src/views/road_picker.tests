import test_tabs { css }
import ../playing { cross, get_stranded, remember, set_out }

with test_tabs

test "a road keeps its best result, through a worse try and a reload" {
  tab = set_out()
  cross(tab)
  tab.click("Try road 1 again")
  get_stranded(tab)
  tab.reload()
  tab.click("On to road 2")
  expect tab.is_visible("The horizon stood up and came toward us.")
  tab.click("Road 2 of 40")
  expect tab.is_visible("Road 1, best 3 stars") and tab.is_visible("Road 2, best 0 stars")
}

test "changing roads in the middle warns first, and then clears yesterday" {
  tab = set_out()
  remember(tab, "Borrowed some planks", "9:00–10:00")
  tab.click("Bought fireworks")
  tab.click("Road 1 of 40")
  expect tab.is_visible("Choosing one ends the trip that you're on.")
  tab.click("Road 2, best 0 stars")
  expect tab.texts(css(".yesterday .gauges dd")) == ["12 h", "14 of 14", "9 of 9"]
  expect tab.texts(css(".lacks li")) == ["No compass"]
}

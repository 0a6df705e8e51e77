import test_tabs { css, wait }
import ../playing { cross, get_stranded, remember, resume, saved_in, set_out }
import ../rules/helpers { fixed, save_after }

with test_tabs

test "a road keeps its best result, through a worse try and a reload" {
  set_time_limit(120s)
  tab = set_out()
  cross(tab)
  tab.click("Try road 1 again")
  get_stranded(tab)
  tab.reload()
  tab.click("On to road 2")
  expect tab.is_visible("The horizon stood up and came toward us.")
  tab.click("Road 2 of 40")
  expect tab.is_visible("Road 1, best 3 stars") and tab.is_visible("Road 2, best 0 stars")
}

test "changing roads in the middle warns first, and then clears yesterday" {
  tab = set_out()
  remember(tab, "Borrowed some planks", "9:00–10:00")
  tab.click("Bought fireworks")
  tab.click("Road 1 of 40")
  expect tab.is_visible("Choosing one ends the trip that you're on.")
  tab.click("Road 2, best 0 stars")
  expect tab.texts(css(".yesterday .gauges dd")) == ["12 h", "14 of 14", "9 of 9"]
  expect tab.texts(css(".lacks li")) == ["No compass"]
}

test "pressing the road button twice keeps the trip, however soon or late" {
  tab = resume(save_after(8, [fixed(:magnet, 9)]))
  before = tab.screen()
  key = each("enter", "space")
  tab.press_in("Road 8 of 40", key)
  wait(each(100ms, 2s))
  tab.press(key)
  expect tab.is_visible("Road 8 of 40")
  expect tab.is_visible("There was one boulder in four hundred miles, and here it was.")
  expect tab.texts(css(".diary li")) == ["9:00–10:00 Haggled for a giant magnet"]
  tab.reload()
  expect tab.screen() == before
}

test "pressing the road button twice keeps the comics" {
  tab = set_out()
  get_stranded(tab)
  tab.press_in("Road 1 of 40", "enter")
  tab.press("enter")
  expect tab.count(css(".comic")) == 2
}

test "a road can be chosen by keyboard alone" {
  tab = resume(save_after(8, [fixed(:magnet, 9)]))
  tab.press_in("Road 8 of 40", "enter")
  for key in ["tab", "tab", "enter"] { tab.press(key) }
  expect saved_in(tab) == save_after(2, [])
}

import test_tabs { css }
import ../playing { remember, set_out }

with test_tabs

test "yesterday starts out blank" {
  tab = set_out()
  expect tab.texts(css(".yesterday .gauges dd")) == ["12 h", "14 of 14", "9 of 9"]
  expect tab.is_visible("Nobody remembers a thing about it yet.")
  expect tab.texts(css(".lacks li")) == ["No shovel"]
}

test "the gauges, the diary, the map and the truck all follow the flashbacks" {
  tab = set_out()
  remember(tab, "Borrowed some planks", "14:00–15:00")
  remember(tab, "Had lunch with the mechanic's aunt", "11:00–12:45")
  tab.click("Use the goat")

  // The stops take 225 minutes, and the walks 30 + 15 + 30 + 45.
  expect tab.texts(css(".yesterday .gauges dd")) == ["6 h 15 min", "13 of 14", "6 of 9"]
  for (gauge, percent) in [(1, 52), (2, 92), (3, 66)] {
    level = css(".yesterday .gauges > :nth-child({gauge}) .tank span")
    expect tab.attribute(level, "style") == "width: {percent}%;"
  }

  expect tab.texts(css(".diary li")) == [
    "11:00–12:45 Had lunch with the mechanic's aunt",
    "14:00–15:00 Borrowed some planks",
    "16:30–17:30 Sat through Zuzu's recital",
  ]
  expect tab.attribute(css(".footsteps"), "d")
    == "M18 182H246V182M246 182H132V182M132 182H246V120M246 120H18V182"

  // The map has the theater first, then the scrapyard, and then Aunt Zuzu's.
  expect tab.texts(css(".marker")) == ["3", "2", "1"]
  expect tab.texts(css(".packed li")) == ["Planks", "Goat (used up)", "Engine know-how"]
  expect tab.count(css(".truck [data-thing]")) == 2
}

test "a draft shows what it would cost and rule out" {
  tab = set_out()
  tab.click("Bought last year's baguette")
  expect tab.texts(css(".yesterday .gauges dd")) == ["10 h 15 min", "13 of 14", "8 of 9"]
  expect tab.texts(css(".lacks li")) == ["No shovel", "No cake"]
  expect tab.texts(css(".diary .draft")) == ["8:30–9:15 Bought last year's baguette"]
}

test "the diary shows a ban" {
  tab = set_out()
  remember(tab, "Studied conversational Camel", "13:00–15:00")
  expect tab.texts(css(".diary em")) == ["Then banned from the library"]
}

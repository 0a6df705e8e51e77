// The page as a whole. The scripts in test/ check every kind of screen, at several widths.
import test_tabs { css, open_tab }
import ./playing { set_out }
import ./rules/helpers { first_crossing_code }

with test_tabs

test "the example in README.md plays as it's written" {
  tab = open_tab("/")
  tab.click("Start the engine")
  expect tab.is_visible("The road went soft, and the truck sat down in it.")
  expect tab.is_visible("What do you mean, we have no shovel?")

  tab.click("Borrowed some planks")
  expect tab.value("Time") == "9:00"
  tab.click("That's how it was")
  expect tab.is_visible("One plank under each wheel, and out we rolled.")
  expect tab.texts(css(".yesterday .gauges dd")) == ["10 h 30 min", "14 of 14", "6 of 9"]

  for step in ["Drive on", "Haggled for a giant magnet"] { tab.click(step) }
  expect tab.value("Time") == "10:00"
  tab.click("That's how it was")
  expect tab.is_visible("The magnet drew out the problem, which was a fork.")

  for step in ["Drive on", "Use the goat"] { tab.click(step) }
  expect tab.is_visible("The goat stared. The camel blinked first.")

  tab.visit("/?comic={first_crossing_code()}")
  expect tab.is_visible("We thought of everything!")
}

test "the cover, the first flashback and a stranded crew's comics fit a small phone" {
  set_time_limit(120s)
  tab = open_tab("/")
  tab.resize(340, 700)
  for step in ["Start the engine", "Borrowed some planks", "That's how it was", "Drive on"] {
    expect not tab.overflows_horizontally(css("html"))
    tab.click(step)
  }

  tab.visit("/?comic=1-hard_way-hard_way-give_up")
  expect not tab.overflows_horizontally(css("html"))
}

test "the page survives being poked at random" {
  set_time_limit(120s)
  expect set_out().run_random_steps(150) succeeds
}

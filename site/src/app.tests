// The page as a whole. The scripts in test/ check every kind of screen, at several widths.
import test_tabs { css, open_tab }
import ./playing { set_out }

with test_tabs

test "the cover, the first flashback and a stranded crew's comics fit a small phone" {
  set_time_limit(120s)
  tab = open_tab("/")
  tab.resize(340, 700)
  for step in ["Start the engine", "Borrowed some planks", "That's how it was", "Drive on"] {
    expect not tab.overflows_horizontally(css("html"))
    tab.click(step)
  }

  tab.visit("/?comic=1-hard_way-hard_way-give_up")
  expect not tab.overflows_horizontally(css("html"))
}

test "the page survives being poked at random" {
  set_time_limit(120s)
  expect set_out().run_random_steps(150) succeeds
}

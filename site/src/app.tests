import test_tabs { css, open_tab }
import ./playing { remember, set_out, use }

with test_tabs

test "the rules can be read in the middle of a flashback, without losing it" {
  tab = set_out()
  tab.click("Borrowed some planks")
  tab.click("How to play")
  expect tab.has_text(css("dialog"), "12 hours, 14 coins and room for 9 crates")
  tab.press("escape")
  expect tab.count(css("dialog")) == 0 and tab.is_visible("When was that?")
}

test "the rules explain each term of looking ahead, and open at their top on a phone" {
  tab = set_out()
  tab.resize(360, 640)
  tab.click("How to play")
  expect tab.bounding_box(css("dialog h2")).y > 0.0
  for term in [
    "With us", "good for only one", "Could still remember", "Nothing in sight", "Also helps with",
    "Or keep it for", "Whenever it was", "At this time", "Leave the most room",
  ] {
    expect tab.has_text(css("dialog"), term)
  }
}

test "the first trouble shows a lack, and offers every flashback but that one" {
  tab = set_out()
  expect tab.texts(css(".bubble.crew")) == ["What do you mean, we have no shovel?"]
  expect tab.texts(css(".offer strong"))
    == ["Borrowed some planks", "Bought last year's baguette", "Studied conversational Camel"]
  expect tab.texts(css(".offer:first-child .where")) == ["Scrapyard, open 9–16"]
  expect tab.texts(css(".offer:first-child .prices span")) == ["1 h", "0 coins", "3 crates"]
  expect tab.texts(css(".ruled-out li"))
    == ["Borrowed the golden shovel The story has shown that we have no shovel."]
  expect tab.texts(css(".up-ahead h3")) == ["A dead engine", "A seated camel", "The border post"]
}

test "the hard way says what it will rule out, and can be declined" {
  tab = set_out()
  tab.click("Do it the hard way")
  expect tab.has_text(
    css("dialog"),
    "no planks, no shovel, no stale baguette, no camel lessons and no goat",
  )
  tab.click("Not yet")
  expect tab.attribute(css(".patience .star-row"), "aria-label") == "2 of 2 stars"
  tab.click("Do it the hard way")
  tab.click("Roll up our sleeves")
  expect tab.is_visible("We dug it out with Otto's hat.") and tab.is_visible("Trouble 1 of 12")
  expect tab.attribute(css(".patience .star-row"), "aria-label") == "1 of 2 stars"
}

test "every screen fits a small phone" {
  set_time_limit(120s)
  tab = open_tab("/")
  tab.resize(340, 700)
  for step in ["Start the engine", "Borrowed some planks", "That's how it was", "Drive on"] {
    expect not tab.overflows_horizontally(css("html"))
    tab.click(step)
  }

  tab.visit("/?comic=1-hard_way-hard_way-give_up")
  expect not tab.overflows_horizontally(css("html"))
}

test "the page survives being poked at random" {
  set_time_limit(120s)
  expect set_out().run_random_steps(150) succeeds
}

test "a pursuer joins the road ahead" {
  tab = set_out()
  remember(tab, "Borrowed some planks", "14:00–15:00")
  remember(tab, "Bought fireworks", "12:00–12:45")
  use(tab, "goat")
  remember(tab, "Ordered a honey cake", "9:00–10:00")
  expect tab.is_visible("Trouble 5 of 13")
  expect tab.texts(css(".up-ahead h3")) == ["A sunburnt hermit", "The bees", "The gorge"]
}

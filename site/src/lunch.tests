// How the page shows lunch. The tests of when it is are in rules/lunch.tests.
import test_tabs { BrowserTab, css, open_tab }
import ./playing { cross, day_bar_times, remember, set_out }
import ./rules/helpers { first_crossing_code }
import ./views/comics { drawn_with_crew, stop_panel }

with test_tabs

fn panel_times(tab: BrowserTab) -> Text {
  tab.texts(css("#day-before .caption")).map(caption => "{caption.cut('.').0}").join(" ")
}

fn last_caption(tab: BrowserTab) -> List<Text> {
  tab.texts(css("#day-before .panel:last-child .caption"))
}

fn expect_lunch(tab: BrowserTab, stop: Int, time: Str, last_line: Str) {
  expect tab.texts(css("{stop_panel(stop)} .caption"))
    == ["{time}. We stopped for lunch. One coin, one sandwich, three bites."]
  expect tab.texts(css("{stop_panel(stop)} .ending")) == ["{last_line}"]
  expect tab.count(css("#day-before .day-bar .lunch")) == 1

  // All three are eating, in this panel and no other.
  expect tab.count(css("{stop_panel(stop)} .mouthful")) == 3 and tab.count(css(".mouthful")) == 3
}

fn expect_no_lunch(tab: BrowserTab) {
  expect not tab.has_text(css("main"), "We stopped for lunch") and tab.count(css(".lunch")) == 0
}

const noon_lunch = "8-magnet.900-rope.660-planks.540-costumes.1020-hard_way-hard_way-give_up"

test "lunch takes its place by the clock, and the last panel counts its walks and its coin" {
  tab = open_tab("/?comic={noon_lunch}")
  expect panel_times(tab) == "8:00 9:00 11:00 12:00 15:00 17:00 18:00 20:00"
  expect_lunch(tab, 3, "12:00", "The goat had the menu.")
  expect drawn_with_crew(tab, 3) == [:planks, :rope, :goat]
  expect last_caption(tab)
    == ["20:00. We had walked for 2 h 30 min, spent 8 coins and filled 7 crates."]
}

test "the comic's day bar shows lunch and its walks" {
  tab = open_tab("/?comic={noon_lunch}")
  expect day_bar_times(tab, ".visit:has(.lunch)") == ["12:00-12:30"]
  expect day_bar_times(tab, ".walk")
    == ["8:45-9:00", "10:45-11:00", "11:45-12:00", "14:30-15:00", "16:30-17:00", "19:00-19:45"]
}

test "the sandwich stays inside its half hour on a small phone's day bar" {
  tab = open_tab("/?comic={noon_lunch}")
  tab.resize(320, 700)
  expect tab.bounding_box(css(".lunch")).width <= tab.bounding_box(css(".visit:has(.lunch)")).width
}

test "a trip has the same lunch on its own last page as from its link" {
  set_time_limit(120s)
  own = set_out()
  cross(own)
  friend = open_tab("/?comic={first_crossing_code()}", browser: "phone")
  expect friend.texts(css(".panel")) == own.texts(css(".panel"))
  for tab in [own, friend] {
    expect_lunch(tab, 6, "16:30", "Grandpa woke up for the pickle.")
    expect last_caption(tab)
      == ["20:00. We had walked for 2 h 30 min, spent 11 coins and filled 9 crates."]
    expect tab.attribute(css(".verdict .star-row"), "aria-label") == "3 of 3 stars"
  }
}

test "lunch can follow an errand at the café, with no walk to it" {
  answers = "cake.525-cake-permit.600-ice.750-hard_way-magnet.885-hard_way-penguin-give_up"
  tab = open_tab("/?comic=18-{answers}")
  expect_lunch(tab, 4, "13:15", "Somebody asked the penguin for the bill.")
  expect day_bar_times(tab, ".walk")
    == ["8:15-8:45", "9:45-10:00", "12:00-12:30", "14:15-14:45", "17:00-17:30", "18:30-18:45"]
  expect last_caption(tab)
    == ["20:00. We had walked for 2 h 30 min, spent 12 coins and filled 7 crates."]
}

test "lunch can just fit between its walks, before anybody has tagged along" {
  answers = "planks.900-shovel.765-goat-gossip.990-gossip-ice.1095-ice-cake.660"
  tab = open_tab("/?comic=8-{answers}-hard_way-hard_way-give_up")
  expect_lunch(tab, 3, "14:00", "Nobody mentioned the desert.")
  expect last_caption(tab)
    == ["20:00. We had walked for 2 h 30 min, spent 11 coins and filled 9 crates."]
}

test "there's no lunch if no time fits" {
  answers = "tuba.1035-magnet.780-melons.510-tuba-magnet-hard_way-planks.720-goat-hard_way-give_up"
  tab = open_tab("/?comic=22-{answers}")
  expect_no_lunch(tab)
  expect last_caption(tab)
    == ["20:00. We had walked for 2 h 30 min, spent 7 coins and filled 9 crates."]
}

test "there's no lunch for a crew that ate with the aunt, or never left the yard" {
  answers = "cake.510-engine_lore.660-tuba.840-tuba-hard_way-hard_way-parasol.765-give_up"
  tab = open_tab("/?comic=31-{answers}")
  expect panel_times(tab) == "8:00 8:30 11:00 12:45 14:00 16:30 20:00"
  expect_no_lunch(tab)
  tab.visit("/?comic=1-hard_way-hard_way-give_up")
  expect_no_lunch(tab)
  expect last_caption(tab) == ["20:00. We had not left the yard."]
}

test "an old link's crew goes without if its 14 coins are spent, though 12:00 would fit" {
  answers = "gossip.1020-cake.630-rope.525-rope-ice.765-hard_way-hard_way-ice-atlas.900-give_up"
  tab = open_tab("/?comic=10-{answers}")
  expect_no_lunch(tab)
  expect last_caption(tab) == ["20:00. We had walked for 3 h, spent 14 coins and filled 7 crates."]
}

test "an old link's crew goes without once the café has banned it, though 16:45 would fit" {
  answers = "compass.915-compass-planks.810-planks-cake.585-hard_way-rope.720-tuba.1065"
  tab = open_tab("/?comic=36-{answers}-tuba-rope-goat-hard_way-cake")
  expect panel_times(tab) == "8:00 9:45 12:00 13:30 15:15 17:45 20:00"
  expect_no_lunch(tab)
}

test "there's no lunch while the trip is being played" {
  tab = set_out()
  remember(tab, "Borrowed some planks", "9:00–10:00")
  expect tab.texts(css(".yesterday .gauges dd")) == ["10 h 30 min", "14 of 14", "6 of 9"]
  expect tab.texts(css(".diary li")) == ["9:00–10:00 Borrowed some planks"]
  expect tab.texts(css(".marker")) == ["1"]
  expect tab.attribute(css(".footsteps"), "d") == "M18 182H132V182M132 182H18V182"
  tab.click("Bought fireworks")
  expect tab.count(css(".day-bar .visit")) == 2
  expect_no_lunch(tab)
}

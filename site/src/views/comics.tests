import test_tabs { BrowserTab, css, open_tab }
import ../playing { cross, get_stranded, set_out }
import ../rules/helpers { first_crossing_code }
import ../rules/things { Thing }

with test_tabs

// The first panel of "The Day Before" is the morning at the yard, and the stops come after it.
pub fn stop_panel(stop: Int) -> Text { "#day-before .panel:nth-child({stop + 1})" }

pub fn drawn_with_crew(tab: BrowserTab, stop: Int) -> List<Thing> {
  Thing.all.filter(it => tab.count(css("{stop_panel(stop)} .carried [data-thing={it.name}]")) > 0)
}

test "a trip ends with two comics that point to each other" {
  tab = set_out()
  cross(tab)
  expect tab.is_visible("We thought of everything!")
  expect tab.attribute(css(".verdict .star-row"), "aria-label") == "3 of 3 stars"

  sources = tab.texts(css("#crossing .panel:not(:first-child) small"))
  expect sources.size == 13
  expect sources[2] == "Goat: see yesterday, 9:00, at the scrapyard."
  expect sources[3] == "Gossip: see yesterday, 17:30, at the café."
  expect tab.has_text(css("#crossing .panel:nth-child(4)"), "The camel blinked first.")

  // The crew misses the permit at the border, but not the planks at the gorge.
  lines = tab.texts(css("#crossing .bubble.crew"))
  expect lines[4] == "What do you mean, we have no permit?" and lines[7] == "Hang on a minute…"

  captions = tab.texts(css("#day-before .caption"))
  expect captions.map(caption => "{caption.cut('.').0}")
    == ["8:00", "9:00", "10:00", "11:15", "12:30", "13:45", "16:30", "17:30", "20:00"]
  expect captions[8] == "20:00. We had walked for 2 h 30 min, spent 11 coins and filled 9 crates."
  expect tab.texts(css("#day-before .panel:nth-child(2) small"))
    == ["Just in case of: soft sand, a seated camel, the gorge."]
}

test "a stranded crew gets its comics too, even with no flashbacks" {
  tab = set_out()
  get_stranded(tab)
  expect tab.attribute(css(".verdict .star-row"), "aria-label") == "0 of 3 stars"
  expect tab.is_visible("And that is where we stayed.") and tab.count(css("#crossing .panel")) == 5
  expect tab.is_visible("We had no melons, no camel lessons, no costumes, no tuba and no goat.")
  expect tab.is_visible("20:00. We had not left the yard.")
}

test "a footnote names every trouble that an errand was for, or says that a stop was a favor" {
  answers = "permit.660-rope.510-ice.930-rope-penguin-parasol.825-grandpa-baguette.600-hard_way"
  tab = open_tab("/?comic=15-{answers}-ice-permit-baguette")
  expect tab.texts(css(".verdict h2")) == ["Delivered, with one regret."]
  expect tab.texts(css("#day-before .caption"))[3].starts_with("11:00.")
  expect tab.texts(css("{stop_panel(3)} small"))
    == ["Just in case of: a wandering dune, a film shoot."]

  expect tab.has_text(css(stop_panel(6)), "16:15. We stopped for lunch.")
  expect tab.texts(css("{stop_panel(6)} small")).join("") == ""
  expect tab.texts(css("#day-before .caption"))[7..] == [
    "17:30. The mayor read from his Odes to Parking.",
    "20:00. We had walked for 3 h, spent 9 coins and filled 8 crates.",
  ]
  expect tab.texts(css("{stop_panel(7)} small")) == ["A favor returned."]
}

test "the crew comes to each stop with what they've picked up, and more worn for it" {
  tab = open_tab("/?comic={first_crossing_code()}")
  expect drawn_with_crew(tab, 1).is_empty()
  expect drawn_with_crew(tab, 3) == [:planks, :magnet, :goat]
  expect tab.name_of(css("{stop_panel(3)} svg"))
    == "Market at 11:15, with the crew carrying: planks, goat, giant magnet"

  // By 17:30 they've had camel lessons too, which fill no crate.
  expect drawn_with_crew(tab, 7) == [:planks, :magnet, :rope, :parasol, :goat, :grandpa]

  // They stoop by a degree for each crate, and are still stooped when they get back to the yard.
  for i, crates in [0, 3, 5, 6, 9, 9, 9, 9] {
    stooped = css("{stop_panel(i + 1)} .torso[transform*='rotate({crates} ']")
    expect tab.count(stooped) == if crates == 0 { 4 } else { 3 }
  }
}

test "the tallest load stays inside its panel, at a favor's stop too" {
  errands = "rope.735-baguette.510-rope-compass.795-parasol.660-costumes.915"
  tab = open_tab("/?comic=35-{errands}-parasol-grandpa-fireworks.585-atlas.990-costumes-compass")
  picture = tab.bounding_box(css("{stop_panel(8)} svg"))
  load = tab.bounding_boxes(css("{stop_panel(8)} .carried [data-thing]"))
  expect load.size == 8 and load.all(box => box.y >= picture.y and box.x >= picture.x)
}

test "people only laugh at the packing if there's something on the truck" {
  (code, line) = each(
    ("1-hard_way-hard_way-give_up", "People asked what we were going to fetch."),
    (
      "1-camel_talk.780-hard_way-camel_talk-hard_way-give_up",
      "People asked what we were going to fetch.",
    ),
    ("1-baguette.540-hard_way-hard_way-give_up", "People laughed at how we had packed."),
  )
  tab = open_tab("/?comic={code}")
  expect tab.texts(css("#crossing .panel:first-child .ending")) == ["{line}"]
}

import test_tabs { BrowserTab, css, open_tab }
import ../rules/published { old_links }
import ../rules/things { Thing }

with test_tabs

// The first panel of "The Day Before" is the morning at the yard, and the stops come after it.
fn stop_panel(stop: Int) -> Text { "#day-before .panel:nth-child({stop + 1})" }

fn drawn_with_crew(tab: BrowserTab, stop: Int) -> List<Thing> {
  Thing.all.filter(it => tab.count(css("{stop_panel(stop)} .carried [data-thing={it.name}]")) > 0)
}

test "the crew comes to each stop with what they've picked up, and more worn for it" {
  tab = open_tab("/?comic={old_links()[0].code}")
  expect drawn_with_crew(tab, 1).is_empty()
  expect drawn_with_crew(tab, 3) == [:planks, :magnet, :goat]
  expect tab.name_of(css("{stop_panel(3)} svg"))
    == "Market at 11:15, with the crew carrying: planks, goat, giant magnet"

  // By 17:30 they've had camel lessons too, which fill no crate.
  expect drawn_with_crew(tab, 6) == [:planks, :magnet, :rope, :parasol, :goat, :grandpa]

  // They stoop by a degree for each crate, and are still stooped when they get back to the yard.
  for i, crates in [0, 3, 5, 6, 9, 9, 9] {
    stooped = css("{stop_panel(i + 1)} .torso[transform*='rotate({crates} ']")
    expect tab.count(stooped) == if crates == 0 { 4 } else { 3 }
  }
}

test "the tallest load stays inside its panel, at a favor's stop too" {
  errands = "rope.735-baguette.510-rope-compass.795-parasol.660-costumes.915"
  tab = open_tab("/?comic=35-{errands}-parasol-grandpa-fireworks.585-atlas.990-costumes-compass")
  picture = tab.bounding_box(css("{stop_panel(8)} svg"))
  load = tab.bounding_boxes(css("{stop_panel(8)} .carried [data-thing]"))
  expect load.size == 8 and load.all(box => box.y >= picture.y and box.x >= picture.x)
}

test "people only laugh at the packing if there's something on the truck" {
  (code, line) = each(
    ("1-hard_way-hard_way-give_up", "People asked what we were going to fetch."),
    (
      "1-camel_talk.780-hard_way-camel_talk-hard_way-give_up",
      "People asked what we were going to fetch.",
    ),
    ("1-baguette.540-hard_way-hard_way-give_up", "People laughed at how we had packed."),
  )
  tab = open_tab("/?comic={code}")
  expect tab.texts(css("#crossing .panel:first-child .ending")) == ["{line}"]
}

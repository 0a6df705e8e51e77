// Tabs share one trip, even if one of them has missed another's moves.
import json
import test_tabs { BrowserTab, css, open_tab }
import ./game { records_with }
import ./playing { remember, set_out }
import ./rules/logbook { Logbook }
import ./rules/published { old_links }

with test_tabs

test "a draft is dropped when another tab answers first" {
  tab = set_out()
  tab.click("Borrowed some planks")
  remember(open_tab("/"), "Bought last year's baguette", "9:00–9:45")
  expect not tab.is_visible("That's how it was") and tab.is_visible("Trouble 2 of 12")
}

test "a question that another tab has overtaken doesn't answer the next trouble" {
  tab = set_out()
  tab.click("Do it the hard way")
  other = open_tab("/")
  other.click("Do it the hard way")
  other.click("Roll up our sleeves")
  other.click("Drive on")
  expect not tab.is_visible("Roll up our sleeves")
  expect tab.is_visible("The engine coughed, apologized, and died.")
  expect tab.attribute(css(".patience .star-row"), "aria-label") == "1 of 2 stars"
}

const catching_up = "Another tab had moved the trip on, so that didn't count. Here's where we are."

// A tab that's frozen, or in the back/forward cache, doesn't hear of what another tab saves.
fn overtake_unheard(tab: BrowserTab, other: BrowserTab) {
  tab.store(:local, "logbook", other.stored(:local, "logbook"), is_heard: false)
}

fn set_out_elsewhere() -> BrowserTab {
  other = open_tab("/", browser: "other")
  other.click("Start the engine")
  other
}

test "a tab that has fallen behind catches up, and doesn't undo or add to what it missed" {
  tab = set_out()
  steps: List<Text> = each(
    ["Borrowed some planks", "That's how it was"],
    ["Borrowed some planks", "That's how it was", "Drive on"],
    ["Do it the hard way", "Roll up our sleeves"],
  )
  for step in steps[..steps.size - 1] { tab.click(step) }

  other = set_out_elsewhere()
  remember(other, "Bought last year's baguette", "9:00–9:45")
  overtake_unheard(tab, other)
  expect not tab.is_visible(catching_up) and not other.is_visible(catching_up)
  tab.click(steps[steps.size - 1])
  expect tab.is_visible(catching_up)
  expect tab.stored(:local, "logbook") == other.stored(:local, "logbook")
  expect tab.texts(css("main")) == other.texts(css("main"))
}

test "a tab that has fallen behind says why it didn't change roads" {
  tab = set_out()
  other = set_out_elsewhere()
  remember(other, "Bought last year's baguette", "9:00–9:45")
  overtake_unheard(tab, other)
  tab.click("Road 1 of 40")
  tab.click("Road 2, best 0 stars")
  expect tab.is_visible("Road 1 of 40") and tab.is_visible(catching_up)
}

test "a tab that has fallen behind doesn't lower a road's best result" {
  link = old_links().first_where(it => it.stars == 1) else panic("some old trip has one star")
  whole = link.save()
  tab = open_tab("/")
  tab.store(:local, "logbook", json.encode(Logbook { ..whole, has_driven_on: false }))
  tab.store(:local, "records", records_with(whole.road, 3), is_heard: false)
  tab.click("Drive on")
  expect tab.is_visible("Delivered, on blisters alone.")
  tab.reload()
  tab.click("Road {whole.road} of 40")
  expect tab.is_visible("Road {whole.road}, best 3 stars")
}

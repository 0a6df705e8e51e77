import test_tabs { BrowserTab, css, open_tab }
import ./playing { Screen, cross, remember, saved_in, set_out, try_each_control }
import ./rules/helpers { first_crossing, save_after }
import ./rules/published { old_links }

with test_tabs

const catching_up = "Another tab had moved the trip on, so that didn't count. Here's where we are."

// A tab that's frozen, or in the back/forward cache, doesn't hear of what another tab saves.
fn overtake_unheard(tab: BrowserTab, other: BrowserTab) {
  tab.store(:local, "logbook", other.stored(:local, "logbook"), is_heard: false)
}

fn set_out_elsewhere() -> BrowserTab {
  other = open_tab("/", browser: "other")
  other.click("Start the engine")
  other
}

test "a tab that has fallen behind catches up, and doesn't undo or add to what it missed" {
  tab = set_out()
  steps: List<Text> = each(
    ["Borrowed some planks", "That's how it was"],
    ["Borrowed some planks", "That's how it was", "Drive on"],
    ["Do it the hard way", "Roll up our sleeves"],
  )
  for step in steps[..steps.size - 1] { tab.click(step) }

  other = set_out_elsewhere()
  remember(other, "Bought last year's baguette", "9:00–9:45")
  overtake_unheard(tab, other)
  expect not tab.is_visible(catching_up) and not other.is_visible(catching_up)
  tab.click(steps[steps.size - 1])
  expect tab.is_visible(catching_up)
  expect tab.stored(:local, "logbook") == other.stored(:local, "logbook")
  expect tab.texts(css("main")) == other.texts(css("main"))
}

test "a tab that has fallen behind says why it didn't change roads" {
  tab = set_out()
  other = set_out_elsewhere()
  remember(other, "Bought last year's baguette", "9:00–9:45")
  overtake_unheard(tab, other)
  tab.click("Road 1 of 40")
  tab.click("Road 2, best 0 stars")
  expect tab.is_visible("Road 1 of 40") and tab.is_visible(catching_up)
}

test "a tab that has fallen behind doesn't lower a road's best result" {
  link = old_links().first_where(it => it.stars == 1) else panic("some old trip has one star")
  whole = link.save()
  tab = open_tab("/")
  tab.store(:local, "logbook", json.encode(Logbook { ..whole, has_driven_on: false }))
  var better = Records {}
  better.stars[whole.road] = 3
  tab.store(:local, "records", json.encode(better), is_heard: false)
  tab.click("Drive on")
  expect tab.is_visible("Delivered, on blisters alone.")
  tab.reload()
  tab.click("Road {whole.road} of 40")
  expect tab.is_visible("Road {whole.road}, best 3 stars")
}

test "a trip can be played to its end when nothing can be saved" {
  tab = set_out()
  tab.set_storage_full(true)
  cross(tab)
  expect tab.is_visible("We thought of everything!") and not tab.is_visible(catching_up)
}

test "no control erases a trip or its comics without a warning beside it" {
  set_time_limit(120s)
  arrived = save_after(1, first_crossing)
  (save, warning) = each(
    (Logbook { answers: [:hard_way], has_driven_on: true }, "ends the trip that you're on"),
    (Logbook { ..arrived, has_driven_on: false }, "ends the trip that you're on"),
    (Logbook { answers: [:hard_way, :hard_way, :give_up] }, "erases your comics"),
    (arrived, "erases your comics"),
  )
  address = each("/", "/?comic=1-hard_way-hard_way-give_up", "/?comic=garbled")
  (area, steps): (Text, List<Text>) = each(("main", []), ("dialog", ["Road {save.road} of 40"]))
  try_each_control(Screen { save, address, steps, area }, (tab, control) => {
    was_warned = tab.has_text(css(area), warning)
    tab.click(control)
    kept = saved_in(tab).answers
    expect was_warned or kept[..min(kept.size, save.answers.size)] == save.answers
  })
}

import test_tabs { css }
import ../playing { day_bar_times, remember, resume, set_out }
import ../rules/helpers { fixed, save_after }

with test_tabs

test "only the times that fit are offered, and the arrows step over the rest" {
  tab = set_out()
  remember(tab, "Borrowed some planks", "10:00–11:00")
  tab.click("Bought fireworks")
  expect tab.texts(css("option")) == [
    "8:30–9:15", "8:45–9:30", "9:00–9:45", "11:15–12:00", "11:30–12:15", "11:45–12:30",
    "12:00–12:45", "12:15–13:00",
  ]
  expect tab.is_disabled("Earlier")
  for _ in 0..4 { tab.click("Later") }
  tab.click("Earlier")
  tab.click("That's how it was")
  expect tab.texts(css(".aftermath p")) == [
    "That was yesterday at 11:15, at the market. It hit the icehouse. We left town with no ice.",
  ]
}

test "a flashback with only one time says so, and its favor is part of the draft" {
  tab = resume(save_after(14, [fixed(:fireworks, 12, minute: 15)]))
  tab.click("Queued for a permit")
  expect tab.is_visible("Only one time fits.") and tab.texts(css("option")) == ["10:00–12:00"]
  expect tab.is_disabled("Earlier") and tab.is_disabled("Later")
  expect tab.texts(css(".diary .draft"))
    == ["10:00–12:00 Queued for a permit", "17:30–18:30 Heard the mayor's poems"]
  expect tab.texts(css(".diary li"))[1] == "12:15–13:00 Bought fireworks"
  expect tab.texts(css(".yesterday .gauges dd")) == ["6 h 45 min", "8 of 14", "8 of 9"]
}

test "the bar and the street clock show the chosen time" {
  tab = set_out()
  tab.click("Bought last year's baguette")
  tab.type("Time", "9:30–10:15")
  expect tab.attribute(css(".visit.draft"), "style") == "left: 12.5%; width: 6.25%;"
  expect tab.attribute(css(".hand.eyes"), "transform") == "rotate(285)"
  expect tab.attribute(css(".hand:not(.eyes)"), "transform") == "rotate(180)"
}

test "dragging keeps to the times that fit, and stops when the pointer lifts" {
  tab = set_out()
  tab.click("Borrowed some planks")
  bar = css(".planner .day-bar")
  width = tab.bounding_box(bar).width
  tab.point_at(bar, width * 0.375, 20.0)
  tab.pointer_down()
  expect tab.value("Time") == "12:00"
  tab.point_at(bar, width * 0.95, 20.0)
  expect tab.value("Time") == "15:00"
  tab.pointer_up()
  tab.point_at(bar, width * 0.2, 20.0)
  expect tab.value("Time") == "15:00"
}

test "scrolling a phone from the bar leaves the chosen time alone" {
  tab = set_out()
  tab.resize(360, 700)
  tab.click("Borrowed some planks")
  tab.type("Time", "10:00–11:00")
  bar = css(".planner .day-bar")
  tab.finger_down(bar, 200.0, 20.0)
  tab.finger_move(bar, 200.0, -150.0)
  tab.finger_up()
  expect tab.value("Time") == "10:00"
}

type Gesture = tap | slide | scroll | interrupted_slide | interrupted_pinch

test "a touch sets the time just when it's carried through, whatever came before it" {
  set_time_limit(120s)
  tab = set_out()
  tab.resize(360, 700)
  tab.click("Borrowed some planks")
  var chosen = 9, hour = 9
  for first in Gesture.all {
    for gesture in Gesture.all.flat_map(second => [first, second]) {
      hour = if hour == 15 { 9 } else { hour + 1 }
      touch(tab, gesture, hour)
      if gesture is :tap | :slide { chosen = hour }
      expect tab.value("Time") == "{chosen}:00"
    }
  }
}

// Aims at the middle of the hour.
fn touch(tab: test_tabs.BrowserTab, gesture: Gesture, hour: Int) {
  bar = css(".planner .day-bar")
  x = tab.bounding_box(bar).width * (F64(hour - 8) + 0.5) / 12.0
  tab.finger_down(bar, if gesture is :tap | :scroll { x } else { x + 80.0 }, 20.0)
  match gesture {
    :tap => {}
    :slide | :interrupted_slide => tab.finger_move(bar, x, 20.0)
    :scroll => tab.finger_move(bar, x, -30.0)
    :interrupted_pinch => tab.finger_down(bar, x, 20.0, finger: 2)
  }

  if gesture is :tap | :slide | :scroll { tab.finger_up() } else { tab.cancel_touch() }
}

test "a flashback that's abandoned leaves no trace" {
  tab = set_out()
  before = tab.screen()
  tab.click("Borrowed some planks")
  match each(0..3) {
    0 => tab.click("No, wait")
    1 => tab.press("escape")
    else => tab.reload()
  }

  expect tab.screen() == before
}

test "Escape drops a flashback even when nothing has the focus" {
  tab = set_out()
  tab.click("Borrowed some planks")
  tab.click(css("h1"))
  expect tab.count(css("body :focus")) == 0 and tab.is_visible("When was that?")
  tab.press("escape")
  expect not tab.is_visible("When was that?")
}

test "the bar draws the walks and the green gaps to scale" {
  tab = set_out()
  tab.click("Studied conversational Camel")
  tab.type("Time", "15:00–17:00")
  expect day_bar_times(tab, ".walk") == ["14:00-15:00", "17:00-18:00"]
  gaps = day_bar_times(tab, ".gap")
  expect gaps.first() == "13:00-15:00" and gaps.last() == "16:00-18:00"
}

fn shut_out(tab: test_tabs.BrowserTab) -> List<Text> { tab.texts(css(".planner [role=status]")) }

test "what a flashback shuts out follows its time, and leaving the most room fixes nothing" {
  tab = set_out()
  saved = tab.stored(:local, "logbook")
  tab.click("Borrowed some planks")
  expect shut_out(tab) == ["At 9:00: It shuts out Whenever it was Atlas"]
  tab.type("Time", "9:45–10:45")
  expect shut_out(tab)
    == ["At 9:45: It shuts out Whenever it was Atlas At this time Cake Stale baguette"]
  tab.type("Time", "12:15–13:15")
  expect shut_out(tab)
    == ["At 12:15: It shuts out Whenever it was Atlas At this time Permit Engine know-how"]
  tab.press_in("Leave the most room", "enter")
  expect tab.value("Time") == "9:00" and tab.is_focused("Leave the most room")
  expect tab.stored(:local, "logbook") == saved
}

test "a flashback opens at its earliest time, even if another leaves more room" {
  tab = resume(save_after(11, [fixed(:engine_lore, 11)]))
  tab.click("Bought a block of ice")
  expect shut_out(tab)
    == ["At 13:30: It shuts out Whenever it was Fireworks At this time Parasol Camel lessons"]
  expect tab.texts(css(".yesterday .gauges dd"))[0] == "6 h"
  tab.click("Leave the most room")
  expect shut_out(tab)
    == ["At 18:00: It shuts out Whenever it was Fireworks At this time Compass Costumes"]
  expect tab.texts(css(".yesterday .gauges dd"))[0] == "7 h"
}

test "a group with nothing in it is left out" {
  tab = set_out()
  tab.click("Studied conversational Camel")
  tab.type("Time", "16:00–18:00")

  // Three of these owe a favor that clashes, and the tuba would bring a ban from the library.
  expect shut_out(tab)
    == ["At 16:00: It shuts out At this time Permit Engine know-how Costumes Tuba"]
}

test "a flashback that shuts nothing out says so" {
  tab = resume(save_after(6, []))
  tab.click("Borrowed the golden shovel")
  expect shut_out(tab) == ["At 10:00: It shuts nothing out"]
}

test "the day bar and the buttons hold still while the lists change" {
  set_time_limit(120s)
  (save, title) = each(
    (save_after(1, []), "Borrowed some planks"),
    (save_after(31, [fixed(:cake, 8, minute: 30)]), "Had lunch with the mechanic's aunt"),
  )
  tab = resume(save)
  tab.resize(each(320, 390, 740, 1280), 700)
  tab.click(title)
  expect not tab.overflows_horizontally(css("html"))

  // At the foot of the page, even a list that shrank below them would move them.
  tab.scroll_by(css(".planner"), 0.0, each(0.0, 3000.0))
  controls = css(".planner :is(.day-bar, button, select)")
  tab.focus("Time")
  before = tab.bounding_boxes(controls)
  var seen = Set<List<Text>>()
  for _ in tab.texts(css("option")) {
    seen.add(tab.texts(css(".prospect, .shut-out")))
    tab.press("down")
    expect tab.bounding_boxes(controls) == before
  }

  expect seen.size > 2
}

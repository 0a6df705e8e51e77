import json
import test_tabs { BrowserTab, css, open_tab }
import ../playing { get_stranded, resume, set_out }
import ../rules/helpers { first_crossing, save_after, save_from, saves_along }
import ../rules/logbook { Logbook }
import ../rules/published { old_links }
import ../rules/trip_code
import ../rules/troubles { Trouble }

with test_tabs

// What the truck in this panel has at its front.
fn front_in(tab: BrowserTab, panel: Str) -> Text {
  match (tab.count(css("{panel} .truck .wheel")), tab.count(css("{panel} .truck .ski"))) {
    (2, 0) => "wheel"
    (1, 1) => "ski"
    (1, 0) => "nothing"
    else => panic("{panel} has no such truck")
  }
}

fn fronts_in_crossing(tab: BrowserTab) -> List<Text> {
  List.filled_by(
    tab.count(css("#crossing .panel")),
    i => front_in(tab, "#crossing .panel:nth-child({i + 1})"),
  )
}

const ski_trip =
  "23-ice.720-rope.510-planks.900-planks-penguin-magnet.570-hard_way-ice-goat-rope-magnet-hard_way"

const leaning_trip = "21-rope.510-rope-ice.1095-engine_lore.795-parasol.660-penguin-tuba.915-tuba-ice-grandpa-parasol-engine_lore"
const magnet_trip = "8-magnet.900-rope.660-planks.540-costumes.1020-hard_way-hard_way-give_up"
const chasing_trip = "23-cake.660-shovel.795-shovel-melons.510-cake-hard_way-atlas.945-atlas-compass.1050-melons-hard_way-rope.585-rope-compass"

test "the truck stays as the lost wheel left it, down to the last panel" {
  // Each has the number of panels before the lost wheel's, and then the number after it.
  (code, before, after, front) = each(
    (ski_trip, 4, 9, "ski"),
    (leaning_trip, 4, 9, "nothing"),
    ("16-hard_way-hard_way-give_up", 3, 1, "nothing"),
    (magnet_trip, 1, 7, "wheel"),
    (chasing_trip, 6, 9, "wheel"),
  )
  tab = open_tab("/?comic={code}")
  expect fronts_in_crossing(tab)
    == List<Text>.filled(before, "wheel") + ["nothing"] + List<Text>.filled(after, front)
  expect front_in(tab, "#day-before .panel:first-child") == "wheel"
  expect front_in(tab, "#day-before .panel:last-child") == "wheel"
}

test "the ski first shows beside its own line, and is still there after a reload" {
  whole = save_from(ski_trip)
  tab = resume(Logbook { ..whole, answers: whole.answers[..3] })
  expect front_in(tab, ".today") == "nothing"
  tab.click("Use the planks")
  expect tab.is_visible("Three wheels and a ski. It corners better now.")
  expect front_in(tab, ".today") == "ski"
  tab.click("Drive on")
  tab.reload()
  expect front_in(tab, ".today") == "ski"
}

// What each line of the story leaves the truck with.
const wheel_lines: List<(Text, Text)> = [
  ("overtaken by our own front wheel", "nothing"),
  ("Three wheels and a ski", "ski"),
  ("three are plenty", "nothing"),
  ("The wheel came straight back", "wheel"),
  ("It brought the wheel down", "wheel"),
  ("We chased it for six miles", "wheel"),
]

fn front_told(tab: BrowserTab, words: Str, so_far: Str) -> Text {
  told = tab.texts(css(words)).join(" ")
  wheel_lines.first_where(line => told.contains(line.0))?.1 else "{so_far}"
}

// There's one trip for each way to answer, and a thing can be remembered or unpacked.
fn trips_that_lose_the_wheel() -> List<Logbook> {
  var found = Map<Text, Logbook>()
  for code in old_links().map(link => link.code) + ["16-hard_way-hard_way-give_up"] {
    log = save_from(code)
    episode = log.replay().episodes.first_where(it => it.trouble == :wheel) else continue
    found[if episode.answer is :remember(it) { it.flashback.name } else { "{episode.answer}" }] =
      log
  }

  expect found.size == 2 * Trouble.wheel.remedies().size + 2
  found.values()
}

test "every picture of the crossing has the front wheel that the words so far have left" {
  set_time_limit(120s)
  whole = each(trips_that_lose_the_wheel())
  tab = resume(Logbook { road: whole.road })
  var front = "wheel"
  for save in saves_along(whole) {
    tab.store(:local, "logbook", json.encode(save))
    if save.replay().is_over() { continue }
    front = front_told(tab, ".caption", front)
    expect front_in(tab, "main") == front
  }

  // In a comic, a panel's picture comes after its caption and before its last line.
  for reader in [tab, open_tab("/?comic={trip_code.encode(whole)}", browser: "phone")] {
    front = "wheel"
    for i, drawn in fronts_in_crossing(reader) {
      panel = "#crossing .panel:nth-child({i + 1})"
      front = front_told(reader, "{panel} .caption", front)
      expect drawn == front
      front = front_told(reader, "{panel} .ending", front)
    }
  }
}

test "a tarp hides the unremembered cargo until the trip is over" {
  tab = set_out()
  expect tab.count(css(".tarp")) == 1
  get_stranded(tab)
  expect tab.count(css(".tarp")) == 0
}

fn crates_left(tab: BrowserTab) -> Text { tab.texts(css(".yesterday .gauges dd"))[2] }

test "the tarp comes off once every crate is remembered" {
  tab = resume(save_after(1, first_crossing[..5]))
  expect crates_left(tab) == "3 of 9" and tab.count(css(".tarp")) == 1
  tab.click("Borrowed a parasol")
  tab.type("Time", "12:30–13:15")
  for step in ["That's how it was", "Drive on"] {
    tab.click(step)
    expect crates_left(tab) == "0 of 9"
    expect tab.count(css(".truck")) == 1 and tab.count(css(".tarp")) == 0
  }
}

fn tipped_panels(tab: BrowserTab) -> List<Int> {
  var tipped = List<Int>()
  for panel in 1..=tab.count(css("#crossing .panel")) {
    truck = css("#crossing .panel:nth-child({panel}) .truck")
    if tab.attribute(truck, "transform") is not none { tipped.push(panel) }
  }

  tipped
}

test "the truck tips in soft sand, as it loses its wheel, and when it's left empty on three" {
  expect tipped_panels(open_tab("/?comic=1-hard_way-hard_way-give_up")) == [2]

  // Both lose the wheel in their fifth panel, and the first has met soft sand in its fourth.
  expect tipped_panels(open_tab("/?comic={ski_trip}")) == [4, 5]
  expect tipped_panels(open_tab("/?comic={leaning_trip}")) == [5, 14]
}

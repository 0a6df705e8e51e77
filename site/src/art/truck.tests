import test_tabs { BrowserTab, css, open_tab }
import ../playing { resume }
import ../rules/logbook { Logbook }
import ../rules/trip_code

with test_tabs

// What the truck in this panel has at its front.
fn front_in(tab: BrowserTab, panel: Str) -> Text {
  match (tab.count(css("{panel} .truck .wheel")), tab.count(css("{panel} .truck .ski"))) {
    (2, 0) => "wheel"
    (1, 1) => "ski"
    (1, 0) => "nothing"
    else => panic("{panel} has no such truck")
  }
}

fn fronts_in_crossing(tab: BrowserTab) -> List<Text> {
  List.filled_by(
    tab.count(css("#crossing .panel")),
    i => front_in(tab, "#crossing .panel:nth-child({i + 1})"),
  )
}

const ski_trip =
  "23-ice.720-rope.510-planks.900-planks-penguin-magnet.570-hard_way-ice-goat-rope-magnet-hard_way"

const leaning_trip = "21-rope.510-rope-ice.1095-engine_lore.795-parasol.660-penguin-tuba.915-tuba-ice-grandpa-parasol-engine_lore"
const magnet_trip = "8-magnet.900-rope.660-planks.540-costumes.1020-hard_way-hard_way-give_up"
const chasing_trip = "23-cake.660-shovel.795-shovel-melons.510-cake-hard_way-atlas.945-atlas-compass.1050-melons-hard_way-rope.585-rope-compass"

test "the truck stays as the lost wheel left it, down to the last panel" {
  // Each has the number of panels before the lost wheel's, and then the number after it.
  (code, before, after, front) = each(
    (ski_trip, 4, 9, "ski"),
    (leaning_trip, 4, 9, "nothing"),
    ("16-hard_way-hard_way-give_up", 3, 1, "nothing"),
    (magnet_trip, 1, 7, "wheel"),
    (chasing_trip, 6, 9, "wheel"),
  )
  tab = open_tab("/?comic={code}")
  expect fronts_in_crossing(tab)
    == List<Text>.filled(before, "wheel") + ["nothing"] + List<Text>.filled(after, front)
  expect front_in(tab, "#day-before .panel:first-child") == "wheel"
  expect front_in(tab, "#day-before .panel:last-child") == "wheel"
}

test "the ski first shows beside its own line, and is still there after a reload" {
  whole = trip_code.decode(ski_trip) else panic("the link can be read")
  tab = resume(Logbook { ..whole, answers: whole.answers[..3] })
  expect front_in(tab, ".today") == "nothing"
  tab.click("Use the planks")
  expect tab.is_visible("Three wheels and a ski. It corners better now.")
  expect front_in(tab, ".today") == "ski"
  tab.click("Drive on")
  tab.reload()
  expect front_in(tab, ".today") == "ski"
}

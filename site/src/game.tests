// Saving the trip and each road's best stars, and never erasing a trip by surprise.
import test_tabs { css, open_tab }
import ./playing { Screen, cross, get_stranded, saved_in, set_out, try_each_control }
import ./rules/helpers { first_crossing, save_after }

with test_tabs

// What the browser stores if this is the only road that has been crossed.
pub fn records_with(road: RoadNumber, stars: Int) -> Text {
  var crossed = Records {}
  crossed.stars[road] = stars
  json.encode(crossed)
}

test "a reload comes back to the same panel" {
  tab = open_tab("/")
  for step in ["Start the engine", "Borrowed some planks", "Drive on"] {
    tab.click(step)
    if tab.is_visible("That's how it was") { tab.click("That's how it was") }
    before = tab.screen()
    tab.reload()
    expect tab.screen() == before
  }
}

test "a save that can't be read starts a new game" {
  tab = set_out()
  tab.store(:local, "logbook", each("[", `{"road": 99, "has_driven_on": true}`))
  tab.reload()
  tab.click("Start the engine")
  expect tab.is_visible("Trouble 1 of 12")
}

test "a save from the first release still opens where it left off" {
  tab = open_tab("/")
  answers = `[{"remember":{"flashback":"planks","start":540}},"hard_way",{"unpack":"goat"}]`
  tab.store(:local, "logbook", `{"road":1,"answers":` + answers + `,"has_driven_on":true}`)
  tab.reload()
  expect tab.is_visible("Trouble 4 of 12")
  expect tab.texts(css(".diary li")) == ["9:00–10:00 Borrowed some planks"]
  expect tab.texts(css(".packed li")) == ["Planks", "Goat (used up)"]
}

test "a trip can be played to its end when nothing can be saved" {
  tab = set_out()
  tab.set_storage_full(true)
  cross(tab)
  expect tab.is_visible("We thought of everything!") and tab.count(css(".toast")) == 0
}

test "a road keeps its best result, through a worse try and a reload" {
  set_time_limit(120s)
  tab = set_out()
  cross(tab)
  tab.click("Try road 1 again")
  get_stranded(tab)
  tab.reload()
  tab.click("On to road 2")
  expect tab.is_visible("The horizon stood up and came toward us.")
  tab.click("Road 2 of 40")
  expect tab.is_visible("Road 1, best 3 stars") and tab.is_visible("Road 2, best 0 stars")
}

test "no control erases a trip or its comics without a warning beside it" {
  set_time_limit(120s)
  arrived = save_after(1, first_crossing)
  (save, warning) = each(
    (Logbook { answers: [:hard_way], has_driven_on: true }, "ends the trip that you're on"),
    (Logbook { ..arrived, has_driven_on: false }, "ends the trip that you're on"),
    (Logbook { answers: [:hard_way, :hard_way, :give_up] }, "erases your comics"),
    (arrived, "erases your comics"),
  )
  address = each("/", "/?comic=1-hard_way-hard_way-give_up", "/?comic=garbled")
  (area, steps): (Text, List<Text>) = each(("main", []), ("dialog", ["Road {save.road} of 40"]))
  try_each_control(Screen { save, address, steps, area }, (tab, control) => {
    was_warned = tab.has_text(css(area), warning)
    tab.click(control)
    kept = saved_in(tab).answers
    expect was_warned or kept[..min(kept.size, save.answers.size)] == save.answers
  })
}

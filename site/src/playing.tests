// What the page tests share: ways to open the game, to play it and to read it.
import json
import test_tabs { BoundingBox, BrowserTab, css, open_blank_tab, open_tab }
import ./rules/helpers { first_crossing }
import ./rules/logbook { Logbook }
import ./rules/town { clock, day_start }
import ./story/road_lines
import ./story/town_lines

pub fn resume(log: Logbook, address: Str = "/") -> BrowserTab {
  tab = open_blank_tab()
  tab.store(:local, "logbook", json.encode(log))
  tab.visit(address)
  tab
}

pub data Screen {
  save: Logbook,
  address: Text = "/",
  // The buttons to press once the save has opened.
  steps: List<Text> = [],
  // A selector for the part of the page that has the controls to try.
  area: Text = "html",
}

fn Screen.open(self) -> BrowserTab {
  tab = resume(@save, address: @address)
  for step in @steps { tab.click(step) }
  tab
}

pub fn saved_in(tab: BrowserTab) -> Logbook {
  text = tab.stored(:local, "logbook") else panic("nothing is saved")
  json.try_decode<Logbook>(text) else panic("the save can't be read")
}

pub fn set_out() -> BrowserTab {
  tab = open_tab("/")
  tab.click("Start the engine")
  tab
}

pub fn remember(tab: BrowserTab, title: Str, hours: Str) {
  tab.click(title)
  tab.type("Time", hours)
  tab.click("That's how it was")
  tab.click("Drive on")
}

pub fn use(tab: BrowserTab, noun: Str) {
  tab.click("Use the {noun}")
  tab.click("Drive on")
}

pub fn struggle(tab: BrowserTab) {
  tab.click("Do it the hard way")
  tab.click("Roll up our sleeves")
  tab.click("Drive on")
}

// Plays `first_crossing` to the sea, by the page's own controls.
pub fn cross(tab: BrowserTab) {
  for answer in first_crossing {
    match answer {
      :remember(memory) => {
        errand = memory.errand()
        remember(
          tab,
          town_lines.title(errand.activity),
          "{clock(errand.start)}–{clock(errand.end)}",
        )
      }
      :unpack(thing) => use(tab, road_lines.noun(thing))
      :hard_way | :give_up => panic("the first crossing earns three stars")
    }
  }
}

pub fn get_stranded(tab: BrowserTab) {
  for _ in 0..2 { struggle(tab) }
  tab.click("Give up")
  tab.click("Make camp")
}

// Gives `try_out` each link and button of the screen, in a fresh tab every time. Two of the roads
// stand for all 40, and the time's arrows are left out, since they're meant to be pressed again.
pub fn try_each_control(screen: Screen, try_out: fn(BrowserTab, Str)) {
  first = screen.open()
  controls = "{screen.area} :is(a, button):not(.roads > :nth-child(n + 3), .stepper *)"
  labels = first.texts(css(controls))
  first.close()
  expect not labels.is_empty()
  for label in labels {
    tab = screen.open()
    try_out(tab, css(controls, text: label))
    tab.close()
  }
}

// The times of day that each match covers on the day bar, to the nearest quarter hour.
pub fn day_bar_times(tab: BrowserTab, selector: Str) -> List<Text> {
  bar = tab.bounding_box(css(".day-bar"))
  tab.bounding_boxes(css(".day-bar {selector}"))
    .map(box => "{time_at(bar, box.x)}-{time_at(bar, box.x + box.width)}")
}

fn time_at(bar: BoundingBox, x: F64) -> Text {
  quarters = (48.0 * (x - bar.x) / bar.width).round().to_int() else panic("the bar has no width")
  clock(day_start + 15 * quarters)
}

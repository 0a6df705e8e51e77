// Steps that the page tests share.
import json
import test_tabs { BrowserTab, open_blank_tab, open_tab }
import ./rules/helpers { first_crossing }
import ./rules/logbook { Logbook }
import ./rules/town { clock }
import ./story/road_lines
import ./story/town_lines

pub fn resume(log: Logbook, address: Str = "/") -> BrowserTab {
  tab = open_blank_tab()
  tab.store(:local, "logbook", json.encode(log))
  tab.visit(address)
  tab
}

pub fn saved_in(tab: BrowserTab) -> Logbook {
  text = tab.stored(:local, "logbook") else panic("nothing is saved")
  json.try_decode<Logbook>(text) else panic("the save can't be read")
}

pub fn set_out() -> BrowserTab {
  tab = open_tab("/")
  tab.click("Start the engine")
  tab
}

pub fn remember(tab: BrowserTab, title: Str, hours: Str) {
  tab.click(title)
  tab.type("Time", hours)
  tab.click("That's how it was")
  tab.click("Drive on")
}

pub fn use(tab: BrowserTab, noun: Str) {
  tab.click("Use the {noun}")
  tab.click("Drive on")
}

pub fn struggle(tab: BrowserTab) {
  tab.click("Do it the hard way")
  tab.click("Roll up our sleeves")
  tab.click("Drive on")
}

// Plays `first_crossing` to the sea, by the page's own controls.
pub fn cross(tab: BrowserTab) {
  for answer in first_crossing {
    match answer {
      :remember(memory) => {
        errand = memory.errand()
        remember(
          tab,
          town_lines.title(errand.activity),
          "{clock(errand.start)}–{clock(errand.end)}",
        )
      }
      :unpack(thing) => use(tab, road_lines.noun(thing))
      :hard_way | :give_up => panic("the first crossing earns three stars")
    }
  }
}

pub fn get_stranded(tab: BrowserTab) {
  for _ in 0..2 { struggle(tab) }
  tab.click("Give up")
  tab.click("Make camp")
}

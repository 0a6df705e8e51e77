// Steps that the page tests share.
import json
import test_tabs { BrowserTab, open_blank_tab, open_tab }
import ./rules/logbook { Logbook }

pub fn resume(log: Logbook, address: Str = "/") -> BrowserTab {
  tab = open_blank_tab()
  tab.store(:local, "logbook", json.encode(log))
  tab.visit(address)
  tab
}

pub fn saved_in(tab: BrowserTab) -> Logbook {
  text = tab.stored(:local, "logbook") else panic("nothing is saved")
  json.try_decode<Logbook>(text) else panic("the save can't be read")
}

pub fn set_out() -> BrowserTab {
  tab = open_tab("/")
  tab.click("Start the engine")
  tab
}

pub fn remember(tab: BrowserTab, title: Str, hours: Str) {
  tab.click(title)
  tab.type("Time", hours)
  tab.click("That's how it was")
  tab.click("Drive on")
}

pub fn use(tab: BrowserTab, noun: Str) {
  tab.click("Use the {noun}")
  tab.click("Drive on")
}

pub fn struggle(tab: BrowserTab) {
  tab.click("Do it the hard way")
  tab.click("Roll up our sleeves")
  tab.click("Drive on")
}

// Crosses the first road without the hard way.
pub fn cross(tab: BrowserTab) {
  remember(tab, "Borrowed some planks", "9:00–10:00")
  remember(tab, "Haggled for a giant magnet", "10:00–11:00")
  use(tab, "goat")
  remember(tab, "Caught up on the gossip", "17:30–19:00")
  remember(tab, "Bought a good long rope", "11:15–12:00")
  remember(tab, "Borrowed a parasol", "12:30–13:15")
  for noun in ["planks", "gossip", "giant magnet", "parasol"] { use(tab, noun) }
  remember(tab, "Studied conversational Camel", "13:45–15:45")
  use(tab, "grandpa")
}

pub fn get_stranded(tab: BrowserTab) {
  for _ in 0..2 { struggle(tab) }
  tab.click("Give up")
  tab.click("Make camp")
}

// Steps that the page tests share.
import test_tabs { BrowserTab, open_tab }

pub fn set_out() -> BrowserTab { open_tab("/") }

pub fn remember(tab: BrowserTab, title: Str, hours: Str) {
  tab.click(title)
  tab.type("Time", hours)
  tab.click("That's how it was")
  tab.click("Drive on")
}

import test_tabs { BrowserTab, css, open_tab }
import ../playing { set_out }
import ../rules/published { old_links }

with test_tabs

// A bubble may break into this much of a caption, which is its border and padding.
const caption_margin = 10.0

fn expect_captions_clear(tab: BrowserTab) {
  words = tab.bounding_boxes(css(".caption"))
    .map(box => test_tabs.BoundingBox { ..box, height: box.height - caption_margin })
  for bubble in tab.bounding_boxes(css(".bubble")) {
    expect not words.any(box => box.overlaps(bubble))
  }
}

test "a long cry doesn't cover the caption on a small phone" {
  tab = open_tab("/?comic=1-hard_way-hard_way-give_up")
  tab.resize(340, 700)
  expect_captions_clear(tab)
}

test "captions can be read in the game and in the comics, at any width" {
  set_time_limit(120s)
  tab = set_out()
  for address in ["/"] + old_links()[..8].map(link => "/?comic={link.code}") {
    tab.visit(address)
    test_tabs.wait(1s)
    for width in [320, 360, 740, 1280] {
      tab.resize(width, 700)
      expect_captions_clear(tab)
    }
  }
}

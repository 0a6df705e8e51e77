import test_tabs { css, open_tab }
import ../playing { cross, get_stranded, remember, resume, set_out }
import ../rules/published { old_links }

with test_tabs

test "a trip ends with two comics that point to each other" {
  tab = set_out()
  cross(tab)
  expect tab.is_visible("We thought of everything!")
  expect tab.attribute(css(".verdict .star-row"), "aria-label") == "3 of 3 stars"

  sources = tab.texts(css("#crossing .panel:not(:first-child) small"))
  expect sources.size == 13
  expect sources[2] == "Goat: see yesterday, 9:00, at the scrapyard."
  expect sources[3] == "Gossip: see yesterday, 17:30, at the café."
  expect tab.has_text(css("#crossing .panel:nth-child(4)"), "The camel blinked first.")

  // The crew misses the permit at the border, but not the planks at the gorge.
  lines = tab.texts(css("#crossing .bubble.crew"))
  expect lines[4] == "What do you mean, we have no permit?" and lines[7] == "Hang on a minute…"

  captions = tab.texts(css("#day-before .caption"))
  expect captions.map(caption => "{caption.cut('.').0}")
    == ["8:00", "9:00", "10:00", "11:15", "12:30", "13:45", "16:30", "17:30", "20:00"]
  expect captions[8] == "20:00. We had walked for 2 h 30 min, spent 11 coins and filled 9 crates."
  expect tab.texts(css("#day-before .panel:nth-child(2) small"))
    == ["Just in case of: soft sand, a seated camel, the gorge."]
}

test "a stranded crew gets its comics too, even with no flashbacks" {
  tab = set_out()
  get_stranded(tab)
  expect tab.attribute(css(".verdict .star-row"), "aria-label") == "0 of 3 stars"
  expect tab.is_visible("And that is where we stayed.") and tab.count(css("#crossing .panel")) == 5
  expect tab.is_visible("We had no melons, no camel lessons, no costumes, no tuba and no goat.")
  expect tab.is_visible("20:00. We had not left the yard.")
}

test "a tarp hides the unremembered cargo until the trip is over" {
  tab = set_out()
  expect tab.count(css(".tarp")) == 1
  get_stranded(tab)
  expect tab.count(css(".tarp")) == 0
}

const stranded_link = "/?comic=1-hard_way-hard_way-give_up"

test "a copied link shows a friend the same comics, and lets them try the road" {
  tab = set_out()
  get_stranded(tab)
  tab.click("Copy a link")
  expect tab.copied() is some(link) and link.ends_with(stranded_link)
  friend = open_tab(stranded_link, browser: "phone")
  expect friend.texts(css(".panel")) == tab.texts(css(".panel"))
  friend.click("Try road 1 myself")
  expect friend.address() == "/" and friend.is_visible("Start the engine")
}

test "a link leaves out whatever its save was cut short of" {
  tab = resume(Logbook { answers: [:hard_way, :hard_way, :give_up, :hard_way] })
  tab.click("Copy a link")
  expect tab.copied() is some(link) and link.ends_with(stranded_link)
}

test "a link, good or bad, leaves the reader's own trip alone" {
  tab = set_out()
  remember(tab, "Borrowed some planks", "9:00–10:00")
  (link, way_back) =
    each((stranded_link, "Back to my own trip"), ("/?comic=1-goat", "Go to the game"))
  tab.visit(link)
  tab.click(way_back)
  expect tab.is_visible("Trouble 2 of 12")
}

test "a friend's link leads back to the reader's own finished comics" {
  tab = set_out()
  cross(tab)
  tab.visit(stranded_link)
  tab.click("Back to my own trip")
  expect tab.is_visible("We thought of everything!")
}

test "a link whose errands start a minute late never happened" {
  tab = open_tab(
    "/?comic=1-planks.541-magnet.601-goat-gossip.1050-rope.676-parasol.751-planks-gossip-magnet-parasol-camel_talk.826-grandpa"
  )
  expect tab.is_visible("That never happened.") and tab.count(css(".panel")) == 0
}

// The other tests of these links run as native code, and the browser shuffles the roads for itself.
test "an old link that crosses each road still shows its comics" {
  link = each(old_links().filter(it => it.stars == 3))
  tab = open_tab("/?comic={link.code}")
  expect tab.attribute(css(".verdict .star-row"), "aria-label") == "3 of 3 stars"

  // There's a panel for each answer, one for the departure and one for the end.
  expect tab.count(css("#crossing .panel")) == link.code.bytes.count(byte => byte == '-') + 2
}

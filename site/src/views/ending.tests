import test_tabs { css, open_tab }
import ../playing { cross, get_stranded, remember, resume, set_out, struggle }
import ../rules/helpers { save_after }
import ../rules/published { old_links }

with test_tabs

test "a trip on the last road ends with a way on to the first" {
  tab = resume(save_after(40, []))
  for step in ["Do it the hard way", "Roll up our sleeves"] { tab.click(step) }
  expect tab.is_visible("That took a while.")
  expect tab.is_visible("We had no shovel, no engine know-how, no atlas, no gossip and no penguin.")
  tab.click("Drive on")
  struggle(tab)
  remember(tab, "Bought fireworks", "12:15–13:00")
  for step in ["Give up", "Make camp"] { tab.click(step) }
  expect tab.texts(css(".next-steps button"))
    == ["On to road 1", "Try road 40 again", "Copy a link", "Print"]
  tab.click("On to road 1")
  expect tab.is_visible("The road went soft, and the truck sat down in it.")
  expect tab.is_visible("Trouble 1 of 12")
}

const stranded_link = "/?comic=1-hard_way-hard_way-give_up"

test "a copied link shows a friend the same comics, and lets them try the road" {
  tab = set_out()
  get_stranded(tab)
  tab.click("Copy a link")
  expect tab.copied() is some(link) and link.ends_with(stranded_link)
  friend = open_tab(stranded_link, browser: "phone")
  expect friend.texts(css(".panel")) == tab.texts(css(".panel"))
  friend.click("Try road 1 myself")
  expect friend.address() == "/" and friend.is_visible("Start the engine")
}

test "a link leaves out whatever its save was cut short of" {
  tab = resume(Logbook { answers: [:hard_way, :hard_way, :give_up, :hard_way] })
  tab.click("Copy a link")
  expect tab.copied() is some(link) and link.ends_with(stranded_link)
}

test "a link, good or bad, leaves the reader's own trip alone" {
  tab = set_out()
  remember(tab, "Borrowed some planks", "9:00–10:00")
  (link, way_back) =
    each((stranded_link, "Back to my own trip"), ("/?comic=1-goat", "Go to the game"))
  tab.visit(link)
  tab.click(way_back)
  expect tab.is_visible("Trouble 2 of 12")
}

test "a friend's link leads back to the reader's own finished comics" {
  tab = set_out()
  cross(tab)
  tab.visit(stranded_link)
  tab.click("Back to my own trip")
  expect tab.is_visible("We thought of everything!")
}

test "a link whose errands start a minute late never happened" {
  tab = open_tab(
    "/?comic=1-planks.541-magnet.601-goat-gossip.1050-rope.676-parasol.751-planks-gossip-magnet-parasol-camel_talk.826-grandpa"
  )
  expect tab.is_visible("That never happened.") and tab.count(css(".panel")) == 0
}

// The other tests of these links run as native code, and the browser shuffles the roads for itself.
test "an old link that crosses each road still shows its comics" {
  link = each(old_links().filter(it => it.stars == 3))
  tab = open_tab("/?comic={link.code}")
  expect tab.attribute(css(".verdict .star-row"), "aria-label") == "3 of 3 stars"

  // There's a panel for each answer, one for the departure and one for the end.
  expect tab.count(css("#crossing .panel")) == link.code.bytes.count(byte => byte == '-') + 2
}

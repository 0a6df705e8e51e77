import test_tabs { BrowserTab, css }
import ../playing { remember, resume, set_out, use }
import ../rules/helpers { first_crossing, fixed, save_after }

with test_tabs

fn cards(tab: BrowserTab) -> List<Text> { tab.texts(css(".up-ahead ol > li")) }

const first_outlook: List<Text> = [
  "A dead engine Could still remember Giant magnet Rope Fireworks Engine know-how",
  "A seated camel Could still remember Melons Camel lessons Costumes Tuba",
  "The border post Could still remember Cake Costumes Gossip",
]

test "the outlook follows a draft, and goes back when it's dropped" {
  tab = set_out()
  saved = tab.stored(:local, "logbook")
  expect cards(tab) == first_outlook
  tab.click("Borrowed some planks")
  expect cards(tab)[1]
    == "A seated camel With us Goat Could still remember Melons Camel lessons Costumes Tuba"
  tab.type("Time", "9:45–10:45")
  expect cards(tab)[2] == "The border post Could still remember Costumes Gossip"
  tab.click("No, wait")
  expect cards(tab) == first_outlook
  expect tab.texts(css(".lacks li")) == ["No shovel"] and tab.stored(:local, "logbook") == saved
}

test "what the road will have shown to be missing is left out, without a word of it" {
  tab = resume(save_after(2, []))
  expect cards(tab) == [
    "The signpost Could still remember Giant magnet Camel lessons",
    "A wandering dune Could still remember Planks Permit",
    "A boulder Could still remember Rope Stale baguette",
  ]
  expect tab.texts(css(".lacks li")) == ["No compass"]
}

test "a pursuer joins the road ahead" {
  tab = set_out()
  remember(tab, "Borrowed some planks", "14:00–15:00")
  remember(tab, "Bought fireworks", "12:00–12:45")
  use(tab, "goat")
  remember(tab, "Ordered a honey cake", "9:00–10:00")
  expect tab.is_visible("Trouble 5 of 13")
  expect tab.texts(css(".up-ahead h3")) == ["A sunburnt hermit", "The bees", "The gorge"]
}

test "a draft's pursuer is up ahead, but isn't counted until the draft is fixed" {
  tab = resume(save_after(6, []))
  expect tab.texts(css(".up-ahead h3")) == ["The sphinx", "A sunburnt hermit", "The signpost"]
  tab.click("Borrowed the golden shovel")
  expect tab.value("Time") == "10:00" and tab.is_visible("Trouble 1 of 12")
  expect tab.texts(css(".up-ahead h3")) == ["The sphinx", "A sunburnt hermit", "The mayor"]
  foreseen = cards(tab)
  expect foreseen[0].starts_with("The sphinx With us Shovel Could still remember")
  expect foreseen[2] == "The mayor Could still remember Cake Permit Atlas Gossip"
  tab.click("That's how it was")
  expect cards(tab) == foreseen and tab.is_visible("Trouble 1 of 13")
}

test "a quarter of an hour can leave a trouble with nothing in sight" {
  tab = resume(save_after(31, [fixed(:cake, 8, minute: 30)]))
  boulder = css(".prospect", showing: "A boulder")
  expect tab.texts(boulder) == ["A boulder Could still remember Shovel Rope"]
  tab.click("Had lunch with the mechanic's aunt")
  expect tab.value("Time") == "11:00" and tab.texts(boulder) == ["A boulder Nothing in sight"]
  tab.click("Later")
  expect tab.texts(boulder) == ["A boulder Could still remember Rope"]
  tab.click("Later")
  expect tab.texts(boulder) == ["A boulder Could still remember Shovel Rope"]
}

test "a thing that's under two troubles is marked as good for only one" {
  expect cards(resume(save_after(1, first_crossing[..5]))) == [
    "The gorge With us Planks Rope good for only one",
    "The sphinx With us Gossip good for only one",
    "A bandit With us Giant magnet Rope good for only one Gossip good for only one",
  ]
}

test "the sea comes into sight, and has no outlook" {
  (answered, names): (Int, List<Text>) = each(
    (8, ["A boiling radiator", "The signpost", "A wedding"]),
    (9, ["The signpost", "A wedding", "The sea"]),
    (11, ["The sea"]),
  )
  tab = resume(save_after(1, first_crossing[..answered]))
  expect tab.texts(css(".up-ahead h3")) == names
  expect cards(tab).has("The sea") == (answered > 8)
}

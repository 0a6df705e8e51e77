// The page shows just the lacks that the rules have recorded, in its words, lists and pictures.
import test_tabs { BrowserTab, css }
import ./playing { resume, saved_in, set_out }
import ./rules/flashbacks { Flashback }
import ./rules/helpers { first_crossing_code, saves_along }
import ./rules/logbook { Logbook }
import ./rules/published { old_links }
import ./rules/things { Thing }
import ./story/continuity { lacks_told, recorded_lacks }
import ./story/town_lines

with test_tabs

fn words_in(tab: BrowserTab, selector: Str) -> Text { tab.texts(css(selector)).join(". ") }

fn lacks_listed(tab: BrowserTab) -> List<Thing> {
  lacks_told(tab.texts(css(".yesterday section", showing: "The story has shown")).join(". "))
}

test "the page tells of each lack just when it lists it, and the comics tell of the same ones" {
  tab = set_out()
  var story = words_in(tab, ".today .panel")
  for step in [
    "Bought last year's baguette", "No, wait", "Borrowed some planks", "That's how it was",
    "Drive on",
    "Haggled for a giant magnet", "That's how it was", "Drive on",
    "Use the goat", "Drive on",
    "Do it the hard way", "Roll up our sleeves", "Drive on",
    "Do it the hard way", "Roll up our sleeves", "Drive on",
  ] {
    tab.click(step)
    story.add(" {words_in(tab, ".today .panel, .aftermath p")}")
    expect lacks_told(story) == lacks_listed(tab)
  }

  tab.click("Give up")
  tab.click("Make camp")
  expect lacks_told(words_in(tab, ".comic .panel")) == [
    :shovel, :rope, :melons, :compass, :cake, :permit, :parasol, :costumes, :tuba, :gossip, :ice,
    :penguin,
  ]
}

test "a flashback that can still be dropped hasn't shown its lack" {
  tab = set_out()
  tab.click("Bought last year's baguette")
  expect tab.texts(css(".yesterday section", showing: "The story has shown"))
    == ["The story has shown No shovel"]
  expect tab.count(css(".forbidden")) == 0
}

fn lacks_drawn(tab: BrowserTab) -> List<Thing> {
  if tab.count(css(".forbidden")) == 0 { return [] }
  Thing.all.filter(thing => tab.count(css("[data-thing={thing.name}] + .forbidden")) > 0)
}

fn expect_only_binding_lacks(tab: BrowserTab) {
  binding = recorded_lacks(saved_in(tab).replay().day)
  expect lacks_listed(tab) == binding
  for thing in lacks_drawn(tab) + lacks_told(words_in(tab, ".today .panel, .aftermath p")) {
    expect binding.has(thing)
  }
}

fn save_that_offers(flashback: Flashback) -> Logbook {
  for link in old_links() {
    for save in saves_along(link.save()) {
      if not save.has_driven_on { continue }
      played = save.replay()
      if played.phase is :facing(trouble) and played.day.offers(trouble).has(flashback) {
        return save
      }
    }
  }

  panic("every flashback is offered on some old trip")
}

test "any lack that the page shows is binding, whether a flashback is dropped or fixed" {
  flashback = each(Flashback.all)
  title: Str = town_lines.title(:errand(flashback))
  tab = resume(save_that_offers(flashback))
  for step in [title, "No, wait", title, "That's how it was"] {
    tab.click(step)
    expect_only_binding_lacks(tab)
  }
}

test "the comic crosses out what a fixed flashback left us without" {
  tab = test_tabs.open_tab("/?comic={first_crossing_code()}")
  expect lacks_drawn(tab) == [:compass]
}

test "looking ahead saves nothing and tells of no lack, whichever flashback is timed" {
  flashback = each(Flashback.all)
  tab = resume(save_that_offers(flashback))
  (before, save) = (tab.screen(), saved_in(tab))
  for step in [town_lines.title(:errand(flashback)), "Leave the most room", "No, wait"] {
    tab.click(step)
    expect lacks_told(words_in(tab, ".up-ahead, .shut-out, .later-uses")).is_empty()
    expect_only_binding_lacks(tab)
    expect saved_in(tab) == save and tab.stored_keys(:local) == ["logbook"]
  }

  expect tab.screen() == before
}

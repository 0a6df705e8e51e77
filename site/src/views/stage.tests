import test_tabs { BrowserTab, css }
import ../playing { set_out }
import ../story/continuity { lacks_told }

with test_tabs

fn words_in(tab: BrowserTab, selector: Str) -> Text { tab.texts(css(selector)).join(". ") }

test "the page tells of each lack just when it lists it, and the comics tell of the same ones" {
  tab = set_out()
  var story = ""
  for step in [
    "Bought last year's baguette", "No, wait", "Borrowed some planks", "That's how it was",
    "Drive on",
    "Haggled for a giant magnet", "That's how it was", "Drive on",
    "Use the goat", "Drive on",
    "Do it the hard way", "Roll up our sleeves", "Drive on",
    "Do it the hard way", "Roll up our sleeves", "Drive on",
  ] {
    tab.click(step)
    story.add(" {words_in(tab, ".today .panel, .aftermath p")}")

    // While there's a draft, the list has what it would rule out too.
    if tab.is_visible("When was that?") { continue }
    expect lacks_told(story) == lacks_told(words_in(tab, ".lacks li"))
  }

  tab.click("Give up")
  tab.click("Make camp")
  expect lacks_told(words_in(tab, ".comic .panel")) == [
    :shovel, :rope, :melons, :compass, :cake, :permit, :parasol, :costumes, :tuba, :gossip, :ice,
    :penguin,
  ]
}

test "a flashback that can still be dropped hasn't shown its lack" {
  tab = set_out()
  tab.click("Bought last year's baguette")
  expect tab.texts(css(".yesterday section", showing: "The story has shown"))
    == ["The story has shown No shovel"]
  expect tab.count(css(".forbidden")) == 0
}

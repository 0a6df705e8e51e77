import test_tabs { BrowserTab, css }
import ../playing { resume, set_out }
import ../rules/helpers { first_crossing, fixed, save_after }

with test_tabs

test "the first trouble shows a lack, and offers every flashback but that one" {
  tab = set_out()
  expect tab.texts(css(".bubble.crew")) == ["What do you mean, we have no shovel?"]
  expect tab.texts(css(".offer strong"))
    == ["Borrowed some planks", "Bought last year's baguette", "Studied conversational Camel"]
  expect tab.texts(css(".offer:first-child .where")) == ["Scrapyard, open 9–16"]
  expect tab.texts(css(".offer:first-child .prices span")) == ["1 h", "0 coins", "3 crates"]
  expect tab.texts(css(".ruled-out li"))
    == ["Borrowed the golden shovel The story has shown that we have no shovel."]
  expect tab.texts(css(".up-ahead h3")) == ["A dead engine", "A seated camel", "The border post"]
}

fn answers_offered(tab: BrowserTab) -> List<Text> {
  tab.texts(css(".choices button strong, .fine-print button"))
}

test "if no flashback fits, each is crossed out with its reason, and the hard way is left" {
  tab = resume(save_after(37, [fixed(:magnet, 15)]))
  tab.click("Use the giant magnet")
  expect tab.is_visible("Luckily we packed that!")
  expect tab.is_visible("We won't get another trick out of the giant magnet.")
  tab.click("Drive on")
  expect tab.is_visible("No flashback fits") and answers_offered(tab) == ["Do it the hard way"]
  expect tab.texts(css(".ruled-out li")) == [
    "Haggled for a giant magnet We did, and that trick is used up.",
    "Won a compass at dominoes The story has shown that we have no compass.",
    "Studied conversational Camel No gap is long enough while the library is open.",
    "Took out the big atlas The story has shown that we have no atlas.",
  ]
}

test "a thing at hand isn't crossed out, and leaves no hard way" {
  tab = resume(save_after(21, [fixed(:rope, 9)]))
  expect answers_offered(tab)
    == ["Use the rope", "Haggled for a giant magnet", "Had lunch with the mechanic's aunt"]
  expect tab.texts(css(".ruled-out li"))
    == ["Bought fireworks Wherever it fits, we'd end up somewhere after being banned from it."]
}

test "the hard way says what it will rule out, and can be declined" {
  tab = set_out()
  tab.click("Do it the hard way")
  expect tab.has_text(
    css("dialog"),
    "no planks, no shovel, no stale baguette, no camel lessons and no goat",
  )
  tab.click("Not yet")
  expect tab.attribute(css(".patience .star-row"), "aria-label") == "2 of 2 stars"
  tab.click("Do it the hard way")
  tab.click("Roll up our sleeves")
  expect tab.is_visible("We dug it out with Otto's hat.") and tab.is_visible("Trouble 1 of 12")
  expect tab.attribute(css(".patience .star-row"), "aria-label") == "1 of 2 stars"
}

test "the hard way doesn't say that a used-up thing will be missing" {
  var played = Trip([:soft_sand, :gorge, :dune])
  for answer in [fixed(:planks, 9), :unpack(:planks)] {
    expect played.answer(answer)
    played.drive_on()
  }

  expect hard_way_terms(played, :dune).ends_with("we have no shovel, no compass and no permit.")
}

// This reads what a screen reader is given as the button's description.
fn later_uses(tab: BrowserTab, button: Str) -> List<Text> {
  id = tab.attribute(button, "aria-describedby") else panic("{button} has no description")
  tab.texts(css("#{id} .later-uses"))
}

test "an offer names what it or its tagalong also helps with, if anything" {
  tab = set_out()
  expect later_uses(tab, "Borrowed some planks") == ["Also helps with: a seated camel"]
  expect later_uses(tab, "Studied conversational Camel") == ["Also helps with: a seated camel"]
  expect later_uses(tab, "Bought last year's baguette").is_empty()
}

test "an offer names every trouble in sight that it suits, in order" {
  tab = resume(save_after(5, []))
  expect later_uses(tab, "Studied conversational Camel")
    == ["Also helps with: a seated camel, the signpost"]
}

test "a thing at hand names what it could be kept for, if anything" {
  tab = resume(save_after(1, first_crossing[..8]))
  expect later_uses(tab, "Use the giant magnet") == ["Or keep it for: the signpost"]
  expect later_uses(tab, "Use the grandpa") == ["Or keep it for: a wedding"]
  expect later_uses(tab, "Use the rope").is_empty()
}

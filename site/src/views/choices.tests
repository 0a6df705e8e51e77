import test_tabs { BrowserTab, css }
import ../playing { resume, set_out }
import ../rules/helpers { first_crossing, fixed, save_after }

test "the hard way doesn't say that a used-up thing will be missing" {
  var played = Trip([:soft_sand, :gorge, :dune])
  for answer in [fixed(:planks, 9), :unpack(:planks)] {
    expect played.answer(answer)
    played.drive_on()
  }

  expect hard_way_terms(played, :dune).ends_with("we have no shovel, no compass and no permit.")
}

// This reads what a screen reader is given as the button's description.
fn later_uses(tab: BrowserTab, button: Str) -> List<Text> {
  id = tab.attribute(button, "aria-describedby") else panic("{button} has no description")
  tab.texts(css("#{id} .later-uses"))
}

test "an offer names what it or its tagalong also helps with, if anything" with test_tabs {
  tab = set_out()
  expect later_uses(tab, "Borrowed some planks") == ["Also helps with: a seated camel"]
  expect later_uses(tab, "Studied conversational Camel") == ["Also helps with: a seated camel"]
  expect later_uses(tab, "Bought last year's baguette").is_empty()
}

test "an offer names every trouble in sight that it suits, in order" with test_tabs {
  tab = resume(save_after(5, []))
  expect later_uses(tab, "Studied conversational Camel")
    == ["Also helps with: a seated camel, the signpost"]
}

test "a thing at hand names what it could be kept for, if anything" with test_tabs {
  tab = resume(save_after(1, first_crossing[..8]))
  expect later_uses(tab, "Use the giant magnet") == ["Or keep it for: the signpost"]
  expect later_uses(tab, "Use the grandpa") == ["Or keep it for: a wedding"]
  expect later_uses(tab, "Use the rope").is_empty()
}

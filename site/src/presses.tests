// Pressing a control twice never makes a choice that the player didn't point at or move to.
import test_tabs { BrowserTab, css, wait }
import ./playing { resume }
import ./rules/helpers { first_crossing, fixed, save_after }
import ./rules/logbook { Logbook }

with test_tabs

// The steps are the buttons to press once the save has opened.
data Screen { save: Logbook, address: Text = "/", steps: List<Text> = [] }

fn screens() -> List<Screen> {
  under_way = save_after(1, first_crossing[..2])
  at_the_end = Logbook { answers: first_crossing + [:unpack(:grandpa)] }
  out_of_patience = save_after(1, [:hard_way, :hard_way])
  stranded = save_after(1, [:hard_way, :hard_way, :give_up])
  link = "/?comic=8-hard_way-hard_way-give_up"
  [
    Screen { save: Logbook {} },
    Screen { save: under_way },
    Screen { save: under_way, steps: ["Studied conversational Camel", "Later"] },
    Screen { save: under_way, steps: ["Use the goat"] },
    Screen { save: under_way, steps: ["How to play"] },
    Screen { save: under_way, steps: ["Road 1 of 40"] },
    Screen { save: save_after(1, [fixed(:planks, 9)]), steps: ["Do it the hard way"] },
    Screen { save: out_of_patience },
    Screen { save: out_of_patience, steps: ["Give up"] },
    Screen { save: at_the_end },
    Screen { save: stranded },
    Screen { save: stranded, address: link },
    Screen { save: under_way, address: link },
    Screen { save: stranded, address: "/?comic=garbled" },
  ]
}

fn open(screen: Screen) -> BrowserTab {
  tab = resume(screen.save, address: screen.address)
  for step in screen.steps { tab.click(step) }
  tab
}

// The diary has any flashback that's being timed, as well as those that are saved.
fn choices_made(tab: BrowserTab) -> (Text?, List<Text>) {
  (tab.stored(:local, "logbook"), tab.texts(css(".diary li")))
}

test "a second Enter or Space chooses nothing more, on any control of any screen" {
  set_time_limit(120s)
  screen = each(screens())
  key = each("enter", "space")
  for index in 0..Int.max_value() {
    tab = open(screen)

    // Two of the roads stand for all 40, and the time's arrows are meant to be pressed again.
    area = if tab.count(css("dialog")) > 0 { "dialog" } else { ".page" }
    controls = "{area} :is(a, button):not(.roads > :nth-child(n + 3), .stepper *)"
    label = tab.texts(css(controls)).get(index) else return
    tab.press_in(css(controls, text: label), key)
    once = choices_made(tab)
    wait(2s)
    tab.press(key)
    expect choices_made(tab) == once
    tab.close()
  }
}

test "the list of roads never opens with a road under the button that opened it" {
  tab = resume(save_after(1, first_crossing[..2]))
  (width, height) = each((320, 256), (320, 568), (568, 320), (390, 768), (1024, 400), (1280, 800))
  tab.resize(width, height)
  button = tab.bounding_box("Road 1 of 40")
  tab.click("Road 1 of 40")
  expect not tab.bounding_box(css(".roads")).overlaps(button)
}

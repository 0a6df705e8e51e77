// Pressing a control twice never makes a choice that the player didn't point at or move to.
import test_tabs { BrowserTab, css, wait }
import ./playing { Screen, get_stranded, remember, resume, set_out, try_each_control }
import ./rules/helpers { first_crossing, fixed, save_after }
import ./rules/logbook { Logbook }

with test_tabs

fn screens() -> List<Screen> {
  under_way = save_after(1, first_crossing[..2])
  at_the_end = Logbook { answers: first_crossing }
  out_of_patience = save_after(1, [:hard_way, :hard_way])
  stranded = save_after(1, [:hard_way, :hard_way, :give_up])
  link = "/?comic=8-hard_way-hard_way-give_up"
  [
    Screen { save: Logbook {} },
    Screen { save: under_way },
    Screen { save: under_way, steps: ["Studied conversational Camel", "Later"] },
    Screen { save: under_way, steps: ["Use the goat"] },
    Screen { save: under_way, steps: ["How to play"], area: "dialog" },
    Screen { save: under_way, steps: ["Road 1 of 40"], area: "dialog" },
    Screen {
      save: save_after(1, [fixed(:planks, 9)]),
      steps: ["Do it the hard way"],
      area: "dialog",
    },
    Screen { save: out_of_patience },
    Screen { save: out_of_patience, steps: ["Give up"], area: "dialog" },
    Screen { save: at_the_end },
    Screen { save: stranded },
    Screen { save: stranded, address: link },
    Screen { save: under_way, address: link },
    Screen { save: stranded, address: "/?comic=garbled" },
  ]
}

// The diary has any flashback that's being timed, as well as those that are saved.
fn choices_made(tab: BrowserTab) -> (Text?, List<Text>) {
  (tab.stored(:local, "logbook"), tab.texts(css(".diary li")))
}

test "a second Enter or Space chooses nothing more, on any control of any screen" {
  set_time_limit(120s)
  try_each_control(each(screens()), (tab, control) => {
    tab.press_in(control, "enter")
    once = choices_made(tab)
    wait(2s)
    for key in ["space", "enter"] {
      tab.press(key)
      expect choices_made(tab) == once
    }
  })
}

test "pressing the road button twice keeps the trip, however soon or late" {
  tab = resume(save_after(8, [fixed(:magnet, 9)]))
  before = tab.screen()
  key = each("enter", "space")
  tab.press_in("Road 8 of 40", key)
  wait(each(100ms, 2s))
  tab.press(key)
  expect tab.is_visible("Road 8 of 40")
  expect tab.is_visible("There was one boulder in four hundred miles, and here it was.")
  expect tab.texts(css(".diary li")) == ["9:00–10:00 Haggled for a giant magnet"]
  tab.reload()
  expect tab.screen() == before
}

test "pressing the road button twice keeps the comics" {
  tab = set_out()
  get_stranded(tab)
  tab.press_in("Road 1 of 40", "enter")
  tab.press("enter")
  expect tab.count(css(".comic")) == 2
}

test "the list of roads never opens with a road under the button that opened it" {
  tab = resume(save_after(1, first_crossing[..2]))
  (width, height) = each((320, 256), (320, 568), (568, 320), (390, 768), (1024, 400), (1280, 800))
  tab.resize(width, height)
  button = tab.bounding_box("Road 1 of 40")
  tab.click("Road 1 of 40")
  expect not tab.bounding_box(css(".roads")).overlaps(button)
}

test "the second half of a double click doesn't press the button that has appeared under it" {
  tab = set_out()
  remember(tab, "Borrowed some planks", "9:00–10:00")
  tab.click("Bought fireworks")
  tab.click("That's how it was")
  pressed = tab.bounding_box("Drive on")
  tab.double_click("Drive on")
  goat = tab.bounding_box("Use the goat")
  expect goat.y < pressed.y + pressed.height / 2.0 < goat.y + goat.height
}

test "a double click opens an offer at its earliest time, and the day bar still moves it" {
  tab = set_out()
  (width, height) = each((390, 768), (1024, 768), (1280, 800))
  tab.resize(width, height)
  saved = tab.stored(:local, "logbook")
  offer = "Bought last year's baguette"
  box = tab.bounding_box(offer)
  tab.point_at(offer, box.width / 2.0, box.height * each(0.1, 0.5, 0.9))
  tab.double_click(offer)
  expect tab.texts(css(".diary .draft")) == ["8:30–9:15 {offer}"]
  expect tab.stored(:local, "logbook") == saved

  wait(1s)
  bar = css(".planner .day-bar")
  tab.point_at(bar, tab.bounding_box(bar).width - 2.0, 20.0)
  tab.pointer_down()
  tab.pointer_up()
  expect tab.texts(css(".diary .draft")) == ["11:15–12:00 {offer}"]
}

// A mouse holds still through a double click, even a slow one, and a finger lands a little apart.
table Pointer | pause: Duration | drift: F64 {
  mouse       | 100ms           | 2.0
  slow_mouse  | 800ms           | 2.0
  finger      | 200ms           | 12.0
}

// Brings all of it into the window, and says where it is then.
fn scrolled_to(tab: BrowserTab, target: Str) -> test_tabs.BoundingBox {
  tab.point_at(target, 20.0, tab.bounding_box(target).height - 10.0)
  tab.bounding_box(target)
}

// An open dialog puts the rest of the page out of reach.
fn area_in_reach(tab: BrowserTab) -> Text {
  if tab.count(css("dialog")) > 0 { "dialog" } else { "html" }
}

// This presses whatever is at that point of the window.
fn press_at(tab: BrowserTab, pointer: Pointer, x: F64, y: F64) {
  area = css(area_in_reach(tab))
  box = tab.bounding_box(area)
  if pointer == :finger {
    tab.finger_down(area, x - box.x, y - box.y)
    tab.finger_up()
  } else {
    tab.point_at(area, x - box.x, y - box.y)
    tab.pointer_down()
    tab.pointer_up()
  }
}

// A press on the list of times or on a button takes the focus, even if it changes nothing else.
fn expect_second_press_ignored(tab: BrowserTab, pointer: Pointer, x: F64, y: F64) {
  press_at(tab, pointer, x, y)
  expect tab.is_visible("When was that?") and tab.count(css("dialog")) == 0
  once = tab.screen()
  wait(pointer.pause)
  press_at(tab, pointer, x + pointer.drift, y + pointer.drift)
  expect tab.screen() == once and tab.count(css(".planner :focus")) == 0
}

test "a double click or tap anywhere on an offer does just what a single one does" {
  set_time_limit(120s)
  tab = resume(save_after(1, []))
  (width, offer) = each(
    (390, "Bought last year's baguette"),
    (1024, "Bought last year's baguette"),
    (1280, "Studied conversational Camel"),
  )
  tab.resize(width, 768)
  pointer = each(Pointer.all)
  for across in [0.15, 0.75] {
    for down in [0.1, 0.3, 0.5, 0.7, 0.9] {
      box = scrolled_to(tab, offer)
      expect_second_press_ignored(
        tab,
        pointer,
        box.x + box.width * across,
        box.y + box.height * down,
      )
      tab.press("escape")
      wait(1s)
    }
  }
}

test "a double click or tap that closes a dialog leaves the flashback behind it alone" {
  tab = resume(save_after(1, []))
  tab.click("Borrowed some planks")
  bar = tab.bounding_box(css(".day-bar"))
  tab.type("Time", "12:00–13:00")
  tab.click(each("How to play", "Road 1 of 40"))
  wait(1s)
  expect_second_press_ignored(tab, each(Pointer.all), bar.x + 20.0, bar.y + 20.0)
}

test "however a dialog is closed, the spot that was just pressed is shielded" {
  tab = resume(save_after(1, []))
  (opener, closer) = each(
    ("How to play", "Got it"),
    ("Road 1 of 40", "Never mind"),
    ("Road 1 of 40", "Road 2, best 0 stars"),
    ("Do it the hard way", "Not yet"),
    ("Do it the hard way", "Roll up our sleeves"),
  )
  tab.click(opener)
  expect tab.count(css(".shield")) == 0
  tab.press("escape")
  expect tab.count(css("dialog")) == 0 and tab.count(css(".shield")) == 1
  wait(1s)

  tab.click(opener)
  wait(1s)
  tab.hover(closer)
  pressed = tab.bounding_box(closer)
  tab.click(closer)
  expect tab.count(css("dialog")) == 0 and tab.bounding_box(css(".shield")).overlaps(pressed)
}

test "a second later, a press on the very same spot is aimed at what's there" {
  tab = resume(save_after(1, []))
  tab.resize(1024, 768)
  box = scrolled_to(tab, "Bought last year's baguette")
  pointer = each(Pointer.mouse, Pointer.finger)
  for hours in ["8:30–9:15", "11:15–12:00"] {
    press_at(tab, pointer, box.x + box.width / 2.0, box.y + box.height / 2.0)
    expect tab.texts(css(".diary .draft")) == ["{hours} Bought last year's baguette"]
    wait(1s)
  }
}

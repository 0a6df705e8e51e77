// The trip that's being played, which is saved in the browser after every choice.
import json { Json }
import router
import storage
import ./rules/day { Day }
import ./rules/flashbacks { Flashback }
import ./rules/logbook { Logbook }
import ./rules/memory { Memory, Time }
import ./rules/roads { RoadNumber }
import ./rules/trip { Answer }

// The most stars that the player has earned on each road.
data Records { stars: Map<Int, Int> = Map() }
Records is Json

live records = storage.slot("records", Records {})
live saved = storage.slot("logbook", Logbook {}, on.outside_change: { @draft = none })

pub live log = @saved.value
pub live current = @log.replay()
pub live is_under_way = not @log.answers.is_empty() and not @current.is_over()

// A flashback that has been picked, but whose time isn't fixed yet.
pub var draft: Memory? = none

// Yesterday as it would be with the draft.
pub live shown_day = with_draft(@current.day, @draft)

fn with_draft(take day: Day, extra: Memory?) -> Day {
  if extra is some(memory) and day.fits(memory) { day.remember(memory) }
  day
}

pub fn pick(flashback: Flashback) {
  start = @current.day.starts(flashback).first() else return
  @draft = Memory { flashback, start }
  show_stage()
}

pub fn move_draft(to: Time?) {
  if edit @draft is some(memory) and to is some(start) { memory.start = start }
}

pub fn drop_draft() {
  if @draft.take() is not none { show_stage() }
}

pub fn answer(choice: Answer) {
  if @current.allows(choice) { turn_page(@log.after(:answer(choice))) }
}

pub fn drive_on() {
  turn_page(@log.after(:drive_on))
  (road, stars) = (@log.road, @current.stars())
  if stars > best_stars(road) { @records.change(it => it.stars[road] = stars) }
}

// Someone who has never set out sees the cover first, since it has the rules.
pub fn start(road: RoadNumber) {
  if router.query("comic") is not none { router.push("/") }
  turn_page(Logbook { road, has_driven_on: @log.has_set_out() })
}

pub fn best_stars(road: RoadNumber) -> Int { @records.value.stars.get(road) else 0 }

fn turn_page(next: Logbook) {
  @draft = none
  @saved.set(next)
  show_stage()
}

// Each move replaces the button that made it, so the reader is taken to the new panel.
fn show_stage() {
  Window.focus("stage")
  Window.scroll("html", 0, 0)
}

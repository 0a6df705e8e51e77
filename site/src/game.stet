// The trip that's being played, which is saved in the browser after every choice.
import json { Json }
import router
import storage
import widgets/toasts
import ./rules/flashbacks { Flashback }
import ./rules/logbook { Logbook }
import ./rules/memory { Memory, Time }
import ./rules/outlook { outlook }
import ./rules/roads { RoadNumber }
import ./rules/trip { Answer, Move, Trip }
import ./stage

// The most stars that the player has earned on each road.
data Records { stars: Map<Int, Int> = Map() }
Records is Json

live records = storage.slot("records", Records {})
live saved = storage.slot("logbook", Logbook {}, on.outside_change: { @draft = none })

pub live log = @saved.value
pub live current = @log.replay()
pub live is_under_way = not @log.answers.is_empty() and not @current.is_over()

// A flashback that has been picked, but whose time isn't fixed yet.
pub var draft: Memory? = none

// The trip as it would be with the draft fixed. It's only looked at, and never saved.
pub live shown = with_draft(@current, @draft)
pub live shown_outlook = outlook(@shown)

fn with_draft(take trip: Trip, extra: Memory?) -> Trip {
  if extra is some(memory) { _ = trip.answer(:remember(memory)) }
  trip
}

pub fn pick(flashback: Flashback) {
  start = @current.day.starts(flashback).first() else return
  @draft = Memory { flashback, start }
  stage.show_new_screen()
}

pub fn move_draft(to: Time?) {
  if edit @draft is some(memory) and to is some(start) { memory.start = start }
}

pub fn drop_draft() {
  if @draft.take() is not none { stage.show_new_screen() }
}

fn make(move: Move) { turn_page(@log.after(move)) }

pub fn answer(choice: Answer) { make(:answer(choice)) }

pub fn drive_on() {
  make(:drive_on)
  record_stars(@log.road, @current.stars())
}

fn record_stars(road: RoadNumber, stars: Int) {
  if stars <= best_stars(road) { return }
  @records.change(it => it.stars[road] = max(stars, it.stars.get(road) else 0))
}

// Someone who has never set out sees the cover first, since it has the rules.
pub fn start(road: RoadNumber) {
  if router.query("comic") is not none { router.push("/") }
  turn_page(Logbook { road, has_driven_on: @log.has_set_out() })
}

pub fn best_stars(road: RoadNumber) -> Int { @records.value.stars.get(road) else 0 }

// A tab that was frozen may have missed another's moves. It then catches up, and drops its own.
fn turn_page(next: Logbook) {
  @draft = none
  seen = @log
  @saved.change(it => if it == seen { it = copy next })
  if @log != next {
    toasts.show("Another tab had moved the trip on, so that didn't count. Here's where we are.")
  }

  stage.show_new_screen()
}

// The trip that's being played, which is saved in the browser after every choice.
import storage
import ./rules/logbook { Logbook }
import ./rules/trip { Answer }

live saved = storage.slot("logbook", Logbook {})

pub live log = @saved.value
pub live current = @log.replay()

pub fn answer(choice: Answer) {
  if not @current.allows(choice) { return }
  answers = @current.episodes.map(episode => episode.answer) + [choice]
  turn_page(Logbook { road: @log.road, answers, has_driven_on: false })
}

pub fn drive_on() { turn_page(Logbook { ..@log, has_driven_on: true }) }

fn turn_page(next: Logbook) {
  @saved.set(next)
  show_stage()
}

// Each move replaces the button that made it, so the reader is taken to the new panel.
fn show_stage() {
  Window.focus("stage")
  Window.scroll("html", 0, 0)
}

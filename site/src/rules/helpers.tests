import ./day { Day }
import ./flashbacks { Flashback }
import ./logbook { Logbook }
import ./memory { Memory, Time }
import ./roads { RoadNumber }
import ./town { at }
import ./trip { Answer, Trip }
import ./trip_code

pub fn day_with(memories: [(Flashback, Time)]) -> Day {
  var day = Day()
  for (flashback, start) in memories {
    memory = Memory { flashback, start }
    if not day.fits(memory) { panic("{flashback.name} doesn't fit") }
    day.remember(memory)
  }

  day
}

pub fn fixed(flashback: Flashback, hour: Int, minute: Int = 0) -> Answer {
  :remember(Memory { flashback, start: at(hour, minute: minute) })
}

// The truck has given these answers, and has come to the next trouble.
pub fn save_after(road: RoadNumber, answers: [Answer]) -> Logbook {
  save = Logbook { road, answers, has_driven_on: true }
  if save.replay().episodes.size < answers.size { panic("an answer was refused") }
  save
}

// The save of a trip that a link tells of.
pub fn save_from(code: Str) -> Logbook { trip_code.decode(code) else panic("{code} is refused") }

// A three-star trip on road 1. Every test that plays it, resumes it or opens its link uses this.
pub const first_crossing: List<Answer> = [
  fixed(:planks, 9), fixed(:magnet, 10), :unpack(:goat), fixed(:gossip, 17, minute: 30),
  fixed(:rope, 11, minute: 15), fixed(:parasol, 12, minute: 30), :unpack(:planks), :unpack(:gossip),
  :unpack(:magnet), :unpack(:parasol), fixed(:camel_talk, 13, minute: 45), :unpack(:grandpa),
]

pub fn first_crossing_code() -> Text { trip_code.encode(save_after(1, first_crossing)) }

// The save as it stood after each of the trip's answers, both before and after driving on.
pub fn saves_along(whole: Logbook) -> List<Logbook> {
  var saves = List<Logbook>()
  for count in 0..=whole.answers.size {
    for has_driven_on in [false, true] {
      saves.push(Logbook { ..whole, answers: whole.answers[..count], has_driven_on })
    }
  }

  saves
}

import ./day { Day }
import ./flashbacks { Flashback }
import ./memory { Memory, Time }

pub fn day_with(memories: [(Flashback, Time)]) -> Day {
  var day = Day()
  for (flashback, start) in memories {
    memory = Memory { flashback, start }
    if not day.fits(memory) { panic("{flashback.name} doesn't fit") }
    day.remember(memory)
  }

  day
}

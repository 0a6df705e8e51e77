// What each of a flashback's times would cost the rest of yesterday.
import ./day { Day }
import ./flashbacks { Flashback }
import ./itinerary { minutes_free }
import ./memory { Memory, Time }

// `shut_out` has the other flashbacks that fit now, and wouldn't with this time fixed.
pub data Timing { start: Time, shut_out: List<Flashback>, minutes_left: Int }

// There's one for each time that's offered.
pub fn timings(day: Day, flashback: Flashback) -> List<Timing> {
  others = Flashback.all.filter(other => other != flashback and has_room_for(day, other))
  day.starts(flashback).map(start => timing(day, Memory { flashback, start }, others))
}

fn timing(take day: Day, memory: Memory, others: [Flashback]) -> Timing {
  day.remember(memory)
  shut_out = others.filter(other => not has_room_for(day, other))
  Timing { start: memory.start, shut_out, minutes_left: minutes_free(day) }
}

fn has_room_for(day: Day, flashback: Flashback) -> Bool { not day.starts(flashback).is_empty() }

pub data Losses { whenever: List<Flashback>, at_this_time: List<Flashback> }

// Splits what one time shuts out by whether any other time would have spared it.
pub fn losses(chosen: Timing, all: [Timing]) -> Losses {
  whenever = chosen.shut_out.filter(other => all.all(it => it.shut_out.has(other)))
  Losses { whenever, at_this_time: chosen.shut_out.filter(other => not whenever.has(other)) }
}

// The time that shuts out the fewest. Ties go to the most time left, and then to the earliest.
pub fn roomiest(all: [Timing]) -> Timing? {
  all.min_by(it => (it.shut_out.size, -it.minutes_left, it.start))
}

// What each of a flashback's times would cost the rest of yesterday.
import ./day { Day }
import ./flashbacks { Flashback }
import ./itinerary { minutes_free }
import ./memory { Memory, Time }
import ./trip { Trip, moved }

part proofs/timing

// `shut_out` has the other flashbacks that fit now, and wouldn't with this time fixed.
pub data Timing { start: Time, shut_out: List<Flashback>, minutes_left: Int }

// There's one for each time that's offered.
pub fn timings(day: Day, flashback: Flashback) -> List<Timing> {
  claim result.map(it => it.start) == day.starts(flashback)
  claim every option in result { is_true_of(option, day, flashback) }

  others = Flashback.all.filter(other => other != flashback and fits_somewhere(day, other))
  day.starts(flashback).map(start => timing(day, Memory { flashback, start }, others))
}

fn timing(day: Day, memory: Memory, others: [Flashback]) -> Timing {
  proved require day.fits(memory)
  proved require every other: Flashback {
    others.has(other) == (other != memory.flashback and fits_somewhere(day, other))
  }

  claim result.start == memory.start and is_true_of(result, day, memory.flashback)

  after = fixing(day, memory)
  shut_out = others.filter(other => not fits_somewhere(after, other))
  Timing { start: memory.start, shut_out, minutes_left: minutes_free(after) }
}

fn fixing(take day: Day, memory: Memory) -> Day {
  proved require day.fits(memory)

  day.remember(memory)
  day
}

fn fits_somewhere(day: Day, flashback: Flashback) -> Bool { not day.starts(flashback).is_empty() }

pub data Losses { whenever: List<Flashback>, at_this_time: List<Flashback> }

// Splits what one time shuts out by whether any other time would have spared it.
pub fn losses(chosen: Timing, all: [Timing]) -> Losses {
  claim every other: Flashback {
    is_always = every option in all { option.shut_out.has(other) }
    result.whenever.has(other) == (chosen.shut_out.has(other) and is_always)
      and result.at_this_time.has(other) == (chosen.shut_out.has(other) and not is_always)
  }

  whenever = chosen.shut_out.filter(other => all.all(it => it.shut_out.has(other)))
  Losses { whenever, at_this_time: chosen.shut_out.filter(other => not whenever.has(other)) }
}

// The time that shuts out the fewest. Ties go to the most time left, and then to the earliest.
pub fn roomiest(all: [Timing]) -> Timing? {
  claim (result is none) == all.is_empty()
  claim if result is some(best) {
    all.has(best) and every other in all {
      best.shut_out.size < other.shut_out.size
        or (best.shut_out.size == other.shut_out.size
          and (best.minutes_left > other.minutes_left
            or (best.minutes_left == other.minutes_left and best.start <= other.start)))
    }
  }

  all.min_by(it => (it.shut_out.size, -it.minutes_left, it.start))
}

// The rest of this file is for the claims.

spec fn is_true_of(option: Timing, day: Day, flashback: Flashback) -> Bool {
  memory = Memory { flashback, start: option.start }
  day.fits(memory) and every other: Flashback {
    option.shut_out.has(other)
      == (other != flashback
        and fits_somewhere(day, other)
        and not fits_somewhere(fixing(day, memory), other))
  }
}

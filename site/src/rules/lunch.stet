// The lunch that the comic finds room for once a trip is over. It's never put in a Day, so it can't
// change what's offered, saved or linked.
import ./day { Day, budget, quarter_hours }
import ./itinerary { carried_at, incurs, is_round_trip, stops }
import ./memory { Stop, Time }
import ./things { Thing }
import ./town { at, walk }

const noon: Int = at(12)
const minutes = 30
const price = 1

fn lunch_start(day: Day) -> Time? {
  claim if result is some(start) { could_lunch_at(day, start) }
  claim every other: Int {
    if could_lunch_at(day, other) { result is some(start) and start <= other }
  }

  if day.memories.is_empty() or day.coins_left() < price { return none }

  // Engine know-how comes of lunch with the mechanic's aunt.
  if day.memories.any(memory => memory.flashback == :engine_lore) { return none }
  quarter_hours().first_where(start => start >= noon and fits(day, lunch_at(start)))
}

fn lunch_at(start: Time, guest: Thing? = none) -> Stop {
  Stop { activity: :lunch(guest), place: :cafe, start, end: start + minutes }
}

fn fits(day: Day, lunch: Stop) -> Bool {
  lunch.is_possible()
    and stops(day).all(stop => stop.is_clear_of(lunch))
    and not day.memories.any(memory => memory.bans_from(lunch))
}

fn newest_companion(day: Day, time: Int) -> Thing? {
  carried_at(day, time).last_where(thing => thing is :goat | :penguin | :grandpa)
}

pub fn stops_with_lunch(day: Day) -> List<Stop> {
  // There's one lunch if any time would do, and it's at the earliest.
  claim result.count(is_lunch) == if any start: Int { could_lunch_at(day, start) } { 1 } else { 0 }
  claim every stop in result {
    if is_lunch(stop) {
      stop.keeps_its_terms() and could_lunch_at(day, stop.start) and every other: Int {
        if could_lunch_at(day, other) { stop.start <= other }
      }
    }
  }

  // Lunch moves no errand or favor, leaves time for every walk, and breaks no ban.
  claim result.filter(stop => not is_lunch(stop)) == stops(day)
  claim is_round_trip(result)
  claim every errand in result {
    every lunch in result {
      if is_lunch(lunch) and incurs(errand, :ban(lunch.place)) { lunch.end <= errand.start }
    }
  }

  var route = stops(day)
  start = lunch_start(day) else return route

  // An errand that brings a ban is one of the day's memories, which lunch was checked against.
  prove every errand in route {
    if incurs(errand, :ban(:cafe)) { start <= errand.start }
  } by {
    prove any memory in day.memories { memory.stops().has(errand) }
  }

  position = route.find_where(stop => stop.start > start) else route.size
  route.insert(position, lunch_at(start, guest: newest_companion(day, start)))
  route
}

pub fn coins_spent_with_lunch(day: Day) -> Int {
  claim result
    == day.memories.sum(memory => memory.flashback.cost) + stops_with_lunch(day).count(is_lunch)
  claim 0 <= result <= 14

  budget - day.coins_left() + (if lunch_start(day) is none { 0 } else { price })
}

// The rest of this file is for the claims.

// The rule for when the crew could have had lunch, in its own numbers.
spec fn could_lunch_at(day: Day, start: Int) -> Bool {
  day.memories.size > 0
    and day.memories.sum(memory => memory.flashback.cost) + 1 <= 14
    and start % 15 == 0
    and 12 * 60 <= start
    and start + 30 <= 19 * 60
    and (every memory in day.memories {
      memory.flashback != :engine_lore
        and (memory.flashback.complication != :ban(:cafe) or start <= memory.start)
    })
    and every stop in stops(day) {
      stop.end + walk(stop.place, :cafe) <= start
        or start + 30 + walk(:cafe, stop.place) <= stop.start
    }
}

spec fn is_lunch(stop: Stop) -> Bool { stop.activity is :lunch(_) }

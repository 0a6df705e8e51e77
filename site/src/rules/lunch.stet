// The lunch that the comic finds room for once a trip is over. It's never put in a Day, so it can't
// change what's offered, saved or linked.
import ./day { Day, budget, quarter_hours }
import ./itinerary { carried_at, stops }
import ./memory { Stop, Time }
import ./things { Thing }
import ./town { at }

const noon: Int = at(12)
const minutes = 30
const price = 1

fn lunch_start(day: Day) -> Time? {
  if day.memories.is_empty() or day.coins_left() < price { return none }

  // Engine know-how comes of lunch with the mechanic's aunt.
  if day.memories.any(memory => memory.flashback == :engine_lore) { return none }
  quarter_hours().first_where(start => start >= noon and fits(day, lunch_at(start)))
}

fn lunch_at(start: Time, guest: Thing? = none) -> Stop {
  Stop { activity: :lunch(guest), place: :cafe, start, end: start + minutes }
}

fn fits(day: Day, lunch: Stop) -> Bool {
  lunch.is_possible()
    and stops(day).all(stop => stop.is_clear_of(lunch))
    and not day.memories.any(memory => memory.bans_from(lunch))
}

fn newest_companion(day: Day, time: Int) -> Thing? {
  carried_at(day, time).last_where(thing => thing is :goat | :penguin | :grandpa)
}

pub fn stops_with_lunch(day: Day) -> List<Stop> {
  var route = stops(day)
  start = lunch_start(day) else return route
  position = route.find_where(stop => stop.start > start) else route.size
  route.insert(position, lunch_at(start, guest: newest_companion(day, start)))
  route
}

pub fn coins_spent_with_lunch(day: Day) -> Int {
  budget - day.coins_left() + (if lunch_start(day) is none { 0 } else { price })
}

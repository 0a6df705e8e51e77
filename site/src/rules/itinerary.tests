import ./flashbacks { Flashback }
import ./helpers { day_with }
import ./memory { Memory }
import ./town { at, clock }

test "an empty day is all free" {
  expect stops(Day()).is_empty() and walks(Day()).is_empty() and minutes_free(Day()) == 12 * 60
}

test "the day is told in the order that it happened, and not as it was remembered" {
  day = day_with([(:engine_lore, at(12)), (:planks, at(9)), (:magnet, at(10))])
  expect stops(day).map(stop => "{clock(stop.start)} {stop.place.name}")
    == ["9:00 scrapyard", "10:00 scrapyard", "12:00 aunts", "16:30 theater"]
  expect walks(day).map(leg => "{clock(leg.start)}-{clock(leg.end)} {leg.to.name}")
    == ["8:45-9:00 scrapyard", "11:45-12:00 aunts", "16:15-16:30 theater", "17:30-18:15 yard"]
  expect minutes_walked(day) == 90 and minutes_free(day) == 345
  expect cargo(day) == [:engine_lore, :planks, :goat, :magnet]
}

// A plain model of the rules, which lives through the day in order and not by pairs of memories.
fn can_be_lived(memories: [Memory]) -> Bool {
  var now = at(8), place = Place.yard, coins = 14, room = 9
  var banned = List<Place>(), missing = List<Thing>(), packed = List<Thing>(), owed = List<Text>()
  for stop in memories.flat_map(memory => memory.stops()).sorted_by(it => it.start) {
    if now + walk(place, stop.place) > stop.start or banned.has(stop.place) { return false }
    if stop.start < stop.place.opens or stop.end > stop.place.closes { return false }
    now = stop.end
    place = stop.place
    match stop.activity {
      :favor(favor) => if not owed.has(favor.name) { return false }
      :errand(flashback) => {
        if packed.has(flashback.thing) { return false }
        packed.push(flashback.thing)
        coins -= flashback.cost
        match flashback.complication {
          :tagalong(thing) => packed.push(thing)
          :favor(favor) => owed.push(favor.name)
          :lack(thing) => missing.push(thing)
          :ban(from) => banned.push(from)
          :pursuer(_) => {}
        }
      }
    }
  }

  room -= packed.sum(thing => thing.bulk)
  is_home = now + walk(place, :yard) <= at(20)
  is_home and coins >= 0 and room >= 0 and not packed.any(thing => missing.has(thing))
}

test "a time is offered just when the day could be lived with it" (picks: List<(Flashback, u8)>) {
  var day = Day()
  for (flashback, pick) in picks[..min(picks.size, 12)] {
    offered = day.starts(flashback)
    for start in at(8)..=at(20) by 15 {
      expect offered.has(start) == can_be_lived(day.memories + [Memory { flashback, start }])
    }

    if offered.is_empty() { continue }
    day.remember(Memory { flashback, start: offered[Int(pick) % offered.size] })
    expect minutes_free(day) >= 0
  }
}

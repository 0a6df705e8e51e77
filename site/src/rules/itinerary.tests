import ./flashbacks { Flashback }
import ./helpers { day_with }
import ./memory { Memory, Time }
import ./town { at, clock }

test "an empty day is all free" {
  expect stops(Day()).is_empty()
    and walks(stops(Day())).is_empty()
    and minutes_free(Day()) == 12 * 60
}

test "the day is told in the order that it happened, and not as it was remembered" {
  day = day_with([(:engine_lore, at(12)), (:planks, at(9)), (:magnet, at(10))])
  expect stops(day).map(stop => "{clock(stop.start)} {stop.place.name}")
    == ["9:00 scrapyard", "10:00 scrapyard", "12:00 aunts", "16:30 theater"]
  expect walks(stops(day)).map(leg => "{clock(leg.start)}-{clock(leg.end)} {leg.to.name}")
    == ["8:45-9:00 scrapyard", "11:45-12:00 aunts", "16:15-16:30 theater", "17:30-18:15 yard"]
  expect minutes_walked(stops(day)) == 90 and minutes_free(day) == 345
  expect cargo(day) == [:engine_lore, :planks, :goat, :magnet]
}

test "the crew carries what they got earlier by the clock, unless it fills no crate" {
  day = day_with([(:parasol, at(14)), (:engine_lore, at(12)), (:magnet, at(10)), (:planks, at(9))])
  expect stops(day).map(stop => carried_at(day, stop.start)) == [
    [],
    [:planks, :goat],
    [:planks, :goat, :magnet],
    [:planks, :goat, :magnet],
    [:planks, :goat, :magnet, :parasol, :grandpa],
  ]
}

// A plain model of the rules, which lives through the day in order and not by pairs of memories. It
// reads the tables, but calls none of the code that it checks.
pub fn plain_stops(memories: [Memory]) -> List<Stop> {
  var all = List<Stop>()
  for Memory { flashback, start } in memories {
    end = start + flashback.minutes
    all.push(Stop { activity: :errand(flashback), place: flashback.place, start, end })
    if flashback.complication is :favor(favor) {
      (from, to) = (favor.start, favor.start + favor.minutes)
      all.push(Stop { activity: :favor(favor), place: favor.place, start: from, end: to })
    }
  }

  all.sorted_by(stop => stop.start)
}

pub fn plain_walk(from: Place, to: Place) -> Int {
  across = max(from.column, to.column) - min(from.column, to.column)
  down = max(from.row, to.row) - min(from.row, to.row)
  15 * across + 15 * down
}

pub fn can_be_lived(route: [Stop], take missing: List<Thing>) -> Bool {
  var now = at(8), place = Place.yard, coins = 14, room = 9
  var banned = List<Place>(), packed = List<Thing>(), owed = List<Text>()
  for stop in route {
    if now + plain_walk(place, stop.place) > stop.start or banned.has(stop.place) { return false }
    if stop.start < stop.place.opens or stop.end > stop.place.closes { return false }
    now = stop.end
    place = stop.place
    match stop.activity {
      :favor(favor) => if not owed.has(favor.name) { return false }
      :lunch(_) => coins -= 1
      :errand(flashback) => {
        if packed.has(flashback.thing) { return false }
        packed.push(flashback.thing)
        coins -= flashback.cost
        match flashback.complication {
          :tagalong(thing) => packed.push(thing)
          :favor(favor) => owed.push(favor.name)
          :lack(thing) => missing.push(thing)
          :ban(from) => banned.push(from)
          :pursuer(_) => {}
        }
      }
    }
  }

  room -= packed.sum(thing => thing.bulk)
  is_home = now + plain_walk(place, :yard) <= at(20)
  is_home and coins >= 0 and room >= 0 and not packed.any(thing => missing.has(thing))
}

type Step = remember(Flashback, u8) | show_lack(Thing)

test "a time is offered just when the day could be lived with it" (steps: List<Step>) {
  var day = Day(), shown_missing = List<Thing>()
  for step in steps[..min(steps.size, 24)] {
    match step {
      :show_lack(thing) => {
        if not cargo(day).has(thing) { shown_missing.push(thing) }
        day.show_lacks([thing])
      }
      :remember(flashback, pick) => {
        expect_livable_starts(day, shown_missing, flashback)
        offered = day.starts(flashback)
        if offered.is_empty() { continue }
        day.remember(Memory { flashback, start: offered[Int(pick) % offered.size] })
        expect stops(day) == plain_stops(day.memories)
        expect minutes_free(day) >= 0
        expect_minutes_to_add_up(day)
      }
    }
  }
}

test "the model agrees about every pair of flashbacks, at every pair of times" {
  first = each(Flashback.all)
  expect_livable_starts(Day(), [], first)
  for start in Day().starts(first) {
    day = day_with([(first, start)])
    for second in Flashback.all { expect_livable_starts(day, [], second) }
  }
}

fn expect_livable_starts(day: Day, shown_missing: [Thing], flashback: Flashback) {
  var livable = List<Time>()
  for start in at(8)..=at(20) by 15 {
    memories = day.memories + [Memory { flashback, start }]
    if can_be_lived(plain_stops(memories), shown_missing) { livable.push(start) }
  }

  expect day.starts(flashback) == livable
}

fn expect_minutes_to_add_up(day: Day) {
  var place = Place.yard, walking = 0, busy = 0
  for stop in plain_stops(day.memories) {
    walking += plain_walk(place, stop.place)
    busy += stop.end - stop.start
    place = stop.place
    expect walks(stops(day)).all(leg => leg.end <= stop.start or stop.end <= leg.start)
  }

  walking += plain_walk(place, :yard)
  expect minutes_walked(stops(day)) == walking and minutes_free(day) == 12 * 60 - walking - busy
}

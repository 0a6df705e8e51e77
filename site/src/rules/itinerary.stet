// Yesterday as the crew lived it, from morning to evening. The page draws from these functions, and
// their claims say what a reader of the comics must never be able to catch the story at.
import ./day { Day, capacity }
import ./flashbacks { Complication, Favor }
import ./memory { Memory, Stop }
import ./things { Thing }
import ./town { Place, day_end, day_start, walk }

part proofs/itinerary

pub fn stops(day: Day) -> List<Stop> {
  claim is_permutation(result, day.memories.flat_map(memory => memory.stops()))
  claim every stop in result { stop.keeps_its_terms() }
  claim every stop in result { stop.activity is not :lunch(_) }

  // Every flashback is there, at the time that was fixed for it.
  claim every memory in day.memories {
    any stop in result {
      stop.activity == :errand(memory.flashback) and stop.start == memory.start
    }
  }

  // The crew is never in two places at once, and never gets anywhere faster than they can walk.
  claim every i in 1..result.size {
    result[i].start - result[i - 1].end >= walk(result[i - 1].place, result[i].place)
  }

  // They never stand in a shop that's shut, or stay out beyond the day.
  claim every stop in result {
    stop.place.opens <= stop.start < stop.end <= stop.place.closes
      and stop.start - day_start >= walk(:yard, stop.place)
      and day_end - stop.end >= walk(stop.place, :yard)
  }

  stops_as_remembered(day).sorted_by(stop => stop.start)
}

fn stops_as_remembered(day: Day) -> List<Stop> {
  claim result == day.memories.flat_map(memory => memory.stops())
  claim are_walkable(result)

  var found = List<Stop>()
  for done, memory in day.memories {
    invariant are_walkable(found)
    invariant every later in done..day.memories.size {
      every ours in found {
        every theirs in day.memories[later].stops() { ours.is_clear_of(theirs) }
      }
    }

    found.append(memory.stops())
  }

  found
}

// Everything that left town with the crew.
pub fn cargo(day: Day) -> List<Thing> {
  claim every thing: Thing { result.has(thing) == day.has_packed(thing) }
  claim every thing in result { not day.lacks.has(thing) }
  claim result.sum(thing => thing.bulk) == capacity - day.room_left() <= capacity

  var packed = List<Thing>()
  for done, memory in day.memories {
    // The things listed so far fill just the crates that their flashbacks were charged for.
    invariant packed.sum(thing => thing.bulk) == day.memories[..done].sum(it => it.flashback.bulk())
    invariant every thing: Thing {
      packed.has(thing) == day.memories[..done].any(it => it.flashback.brings(thing))
    }

    packed.append(memory.flashback.load())
  }

  packed
}

// What the crew has picked up before this time and has to carry, in the order that they got it.
pub fn carried_at(day: Day, time: Int) -> List<Thing> {
  claim every thing: Thing {
    result.has(thing)
      == (thing.bulk > 0
        and any memory in day.memories { memory.start < time and memory.flashback.brings(thing) })
  }

  earlier = day.memories.filter(memory => memory.start < time).sorted_by(memory => memory.start)
  picked_up = earlier.flat_map(memory => memory.flashback.load())
  prove every thing: Thing {
    picked_up.has(thing) == any memory in earlier { memory.flashback.brings(thing) }
  }

  picked_up.filter(thing => thing.bulk > 0)
}

pub data Walk { from: Place, to: Place, key start: Int, end: Int }

// The crew arrives at each stop just in time, and goes straight home after the last.
pub fn walks(route: [Stop]) -> List<Walk> {
  var found = List<Walk>(), place = Place.yard, free_at = day_start
  for stop in route {
    start = stop.start - walk(place, stop.place)
    found.push(Walk { from: place, to: stop.place, start, end: stop.start })
    place = stop.place
    free_at = stop.end
  }

  found.push(Walk { from: place, to: :yard, start: free_at, end: free_at + walk(place, :yard) })
  found.filter(leg => leg.from != leg.to)
}

pub fn minutes_walked(route: [Stop]) -> Int { walks(route).sum(leg => leg.end - leg.start) }

pub fn minutes_free(day: Day) -> Int {
  route = stops(day)
  day_end - day_start - minutes_walked(route) - route.sum(stop => stop.end - stop.start)
}

// The rest of this file is for the claims.

// From the yard to each stop in turn, while it's open, and back to the yard.
pub spec fn is_round_trip(route: [Stop]) -> Bool {
  every i in 0..route.size {
    stop = route[i]
    (from, free_at) = if i == 0 {
      (Place.yard, day_start)
    } else {
      (route[i - 1].place, route[i - 1].end)
    }

    free_at + walk(from, stop.place) <= stop.start
      and stop.place.opens <= stop.start < stop.end <= stop.place.closes
      and (i < route.size - 1 or stop.end + walk(stop.place, :yard) <= day_end)
  }
}

pub spec fn incurs(stop: Stop, complication: Complication) -> Bool {
  stop.activity is :errand(flashback) and flashback.complication == complication
}

spec fn are_walkable(all: [Stop]) -> Bool {
  every i in 0..all.size {
    all[i].is_possible() and every j in 0..i { all[j].is_clear_of(all[i]) }
  }
}

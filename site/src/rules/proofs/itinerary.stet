// The crew keeps its bans and returns its favors, and no time that would do is held back.
part of itinerary

// Once the crew is banned from a place, they never go there again.
pub proof fn bans_are_kept(day: Day, errand: Stop, visit: Stop) {
  require stops(day).has(errand) and stops(day).has(visit)
  require incurs(errand, :ban(visit.place))
  claim visit.start <= errand.start

  // Each stop belongs to a memory, and a day has no memory that bans another.
  prove any memory in day.memories { memory.stops().has(errand) }
  prove any memory in day.memories { memory.stops().has(visit) }

  if day.memories.find_where(memory => memory.stops().has(errand)) is some(i)
      and day.memories.find_where(memory => memory.stops().has(visit)) is some(j) {
    prove i == j or not day.memories[i].bans(day.memories[j])
  }
}

// Every favor that the crew incurs is returned, after its errand is over.
pub proof fn favors_are_returned(day: Day, errand: Stop, favor: Favor) {
  require stops(day).has(errand) and incurs(errand, :favor(favor))
  claim any stop in stops(day) { stop.activity == :favor(favor) and errand.end <= stop.start }

  prove any memory in day.memories { memory.stops().has(errand) }

  if day.memories.first_where(memory => memory.stops().has(errand)) is some(owing) {
    prove owing.stops().size == 2 and errand.end <= owing.stops()[1].start
    prove stops(day).has(owing.stops()[1])
  }
}

// They never return a favor that they don't owe yet.
pub proof fn favors_are_owed(day: Day, stop: Stop, favor: Favor) {
  require stops(day).has(stop) and stop.activity == :favor(favor)
  claim any errand in stops(day) { incurs(errand, :favor(favor)) and errand.end <= stop.start }

  prove any memory in day.memories { memory.stops().has(stop) }
}

// If the crew could have walked a route that takes in both the day and a new memory, then its time
// is offered, unless a ban is in the way or one of the reasons that `Day.objection` vouches for.
pub proof fn holds_no_time_back(day: Day, memory: Memory, route: [Stop]) {
  require is_round_trip(route) and memory.start % 15 == 0
  require every fixed in day.memories {
    every stop in fixed.stops() { route.has(stop) }
  }

  require every stop in memory.stops() { route.has(stop) }
  require if memory.flashback.complication is :favor(favor) { memory.start < favor.start }

  spec objection = day.objection(memory.flashback)
  claim objection != :no_time
  claim day.starts(memory.flashback).has(memory.start)
    or (any fixed in day.memories { fixed.bans(memory) or memory.bans(fixed) })
    or objection is not (none | some(:no_time | :banned))

  // A route only has walks between neighbors, but a day asks for one between any two stops, and
  // between each stop and the yard.
  prove every i in 0..route.size {
    every j in 0..i {
      route[j].end + walk(route[j].place, route[i].place) <= route[i].start
    }
  } by {
    could_go_direct(route, j, i)
  }

  prove every i in 0..route.size { route[i].is_possible() } by {
    town.has_no_shortcuts(:yard, route[0].place, route[i].place)
    town.has_no_shortcuts(route[i].place, route[route.size - 1].place, :yard)
  }

  prove memory.is_plausible()
  prove every fixed in day.memories {
    fixed.flashback == memory.flashback or fixed.leaves_time_for(memory)
  }
}

proof fn could_go_direct(route: [Stop], from: Int, to: Int) {
  require is_round_trip(route) and 0 <= from < to < route.size
  claim route[from].end + walk(route[from].place, route[to].place) <= route[to].start

  if from < to - 1 {
    could_go_direct(route, from, to - 1)

    // Leaving out the stop before the last can't make the walk longer.
    town.has_no_shortcuts(route[from].place, route[to - 1].place, route[to].place)
  }
}

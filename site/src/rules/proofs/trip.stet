// A trip allows just the answers that it should, and always has one.
part of trip

// Whether a flashback has brought the thing, and it hasn't had its free use.
spec fn is_spare(trip: Trip, thing: Thing) -> Bool {
  (any memory in trip.day.memories { memory.flashback.brings(thing) })
    and times_given(trip.episodes, :unpack(thing)) == 0
}

// The free use and the hard way are never held back, and the crew never does without while they
// have something that would help.
pub proof fn allows_just_what_is_due(trip: Trip, trouble: Trouble) {
  require trip.phase == :facing(trouble)

  spec has_help = any thing: Thing { trouble.yields_to(thing) and is_spare(trip, thing) }
  spec hard_ways = times_given(trip.episodes, :hard_way)
  claim every thing: Thing {
    trip.allows(:unpack(thing)) == (trouble.yields_to(thing) and is_spare(trip, thing))
  }

  claim trip.allows(:hard_way) == (not has_help and hard_ways < 2)
  claim trip.allows(:give_up) == (not has_help and hard_ways == 2)
}

// A trip accepts just the flashbacks and the times that the player is offered.
pub proof fn allows_just_what_is_offered(trip: Trip, trouble: Trouble, memory: Memory) {
  require trip.phase == :facing(trouble)
  claim trip.allows(:remember(memory))
    == (trip.day.offers(trouble).has(memory.flashback)
      and trip.day.starts(memory.flashback).has(memory.start))
}

// Whatever has happened so far, the player has something to press.
pub proof fn is_never_stuck(trip: Trip, trouble: Trouble) {
  require trip.phase == :facing(trouble)
  claim match trip.at_hand(trouble).first() {
    some(thing) => trip.allows(:unpack(thing))
    none => trip.allows(:hard_way) or trip.allows(:give_up)
  }
}

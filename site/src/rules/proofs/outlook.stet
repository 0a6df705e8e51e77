// What "Up ahead" lists is what the crew finds when they get there.
part of outlook

// The trip at the next trouble that it meets after unpacking these things, one for each trouble, or
// none if that isn't allowed.
spec fn coasted(trip: Trip, used: [Thing]) -> Trip? {
  last = used.last() else return moved(trip, :drive_on)
  facing = try coasted(trip, used[..used.size - 1])
  moved(try moved(facing, :answer(:unpack(last))), :drive_on)
}

// The outlook tells the truth. However the crew gets to a listed trouble by free uses alone, it
// offers just the listed flashbacks, and they have just the listed things, less any that they used.
pub proof fn comes_true(trip: Trip, index: Int, used: [Thing], there: Trip) {
  require not trip.is_over() and 0 <= index < outlook(trip).size
  require used.size == index + (if trip.phase is :facing(_) { 1 } else { 0 })
  require coasted(trip, used) == there

  spec listed = outlook(trip)[index]
  claim there.phase == :facing(listed.trouble)
  claim every flashback: Flashback {
    there.day.offers(listed.trouble).has(flashback) == listed.could_remember.has(flashback)
  }

  claim every thing: Thing {
    there.at_hand(listed.trouble).has(thing) == (listed.with_us.has(thing) and not used.has(thing))
  }

  // Yesterday has only gained lacks on the way, and they are the ones that were foreseen.
  coasting_only_meets_troubles(trip, used, there)
  prove describes(listed, trip, used.size)
  prove every flashback: Flashback {
    there.day.starts(flashback).is_empty() != will_fit(trip, used.size, flashback)
  } by {
    day.lacks_rule_out_just_their_things(trip.day, there.day, flashback)
  }
}

proof fn coasting_only_meets_troubles(trip: Trip, used: [Thing], there: Trip) {
  require not trip.is_over() and used.size < trip.ahead.size
  require coasted(trip, used) == there
  claim there.ahead == trip.ahead[used.size..] and there.phase == :facing(trip.ahead[used.size])
  claim there.day.memories == trip.day.memories
  claim every thing: Thing {
    there.used_up.has(thing) == (trip.used_up.has(thing) or used.has(thing))
  }

  claim every thing: Thing {
    there.day.lacks.has(thing) == will_lack(trip, used.size, thing)
  }

  if used.size > 0 and coasted(trip, used[..used.size - 1]) is some(before) {
    coasting_only_meets_troubles(trip, used[..used.size - 1], before)
  }
}

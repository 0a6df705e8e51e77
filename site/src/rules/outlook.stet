// What the crew can count on at the next few troubles. Looking ahead only reads a trip, so it's no
// part of the story.
import ./day
import ./flashbacks { Flashback }
import ./things { Thing }
import ./trip { Trip, moved }
import ./troubles { Trouble }

part proofs/outlook

// The player sees this many troubles coming, and can pack with them in mind.
pub const lookahead = 3

// How a trouble will find the crew, if they get there with no other flashback and no hard way.
pub data Prospect { trouble: Trouble, with_us: List<Thing>, could_remember: List<Flashback> }

// The positions in `trip.ahead` that are in sight. A trouble that's being faced is no longer ahead.
fn in_sight(trip: Trip) -> (Int, Int) {
  first = if trip.phase is :facing(_) { 1 } else { 0 }
  (first, min(first + lookahead, trip.ahead.size))
}

pub fn outlook(trip: Trip) -> List<Prospect> {
  spec coming = if trip.phase is :facing(_) { trip.ahead[1..] } else { trip.ahead[..] }
  claim result.map(it => it.trouble) == coming[..min(3, coming.size)]
  claim every i in 0..result.size {
    describes(result[i], trip, trip.ahead.size - coming.size + i)
  }

  (first, end) = in_sight(trip)
  List.filled_by(end - first, i => prospect(trip, first + i))
}

fn prospect(trip: Trip, position: Int) -> Prospect {
  claim describes(result, trip, position)

  trouble = trip.ahead[position]

  // By then, this trouble and each one before it will have called for its obvious thing.
  var by_then = copy trip.day
  by_then.show_lacks(trip.ahead[..position + 1].filter_map(met => met.obvious))
  prove every thing: Thing { by_then.lacks.has(thing) == will_lack(trip, position, thing) }
  prove every flashback: Flashback {
    by_then.starts(flashback).is_empty() != will_fit(trip, position, flashback)
  } by {
    day.lacks_rule_out_just_their_things(trip.day, by_then, flashback)
  }

  Prospect { trouble, with_us: trip.at_hand(trouble), could_remember: by_then.offers(trouble) }
}

// A thing has one free use, however many troubles it's listed under.
pub fn is_wanted_twice(prospects: [Prospect], thing: Thing) -> Bool {
  prospects.count(it => it.with_us.has(thing)) > 1
}

// The troubles up ahead that any of these things suits.
pub fn suited_by(prospects: [Prospect], things: [Thing]) -> List<Trouble> {
  claim every trouble: Trouble {
    result.has(trouble)
      == ((any it in prospects { it.trouble == trouble })
        and any thing in things { trouble.yields_to(thing) })
  }

  prospects.map(it => it.trouble).filter(trouble => things.any(thing => trouble.yields_to(thing)))
}

// The rest of this file is for the claims.

spec fn will_lack(trip: Trip, position: Int, thing: Thing) -> Bool {
  trip.day.lacks.has(thing)
    or (not trip.day.has_packed(thing) and any i in 0..=position { trip.ahead[i].obvious == thing })
}

spec fn will_fit(trip: Trip, position: Int, flashback: Flashback) -> Bool {
  not trip.day.starts(flashback).is_empty() and every thing: Thing {
    not (flashback.brings(thing) and will_lack(trip, position, thing))
  }
}

spec fn describes(listed: Prospect, trip: Trip, position: Int) -> Bool {
  listed.trouble == trip.ahead[position]
    and (every thing: Thing {
      listed.with_us.has(thing) == (listed.trouble.yields_to(thing) and trip.can_unpack(thing))
    })
    and every flashback: Flashback {
      listed.could_remember.has(flashback)
        == (listed.trouble.yields_to(flashback.thing) and will_fit(trip, position, flashback))
    }
}

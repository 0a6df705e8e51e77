// What the crew can count on at the next few troubles. Looking ahead only reads a trip, so it's no
// part of the story.
import ./flashbacks { Flashback }
import ./things { Thing }
import ./trip { Trip, offers_on }
import ./troubles { Trouble }

// The player sees this many troubles coming, and can pack with them in mind.
pub const lookahead = 3

// How a trouble will find the crew, if they get there with no other flashback and no hard way.
pub data Prospect { trouble: Trouble, with_us: List<Thing>, could_remember: List<Flashback> }

// The positions in `trip.ahead` that are in sight. A trouble that's being faced is no longer ahead.
fn in_sight(trip: Trip) -> (Int, Int) {
  first = if trip.phase is :facing(_) { 1 } else { 0 }
  (first, min(first + lookahead, trip.ahead.size))
}

pub fn outlook(trip: Trip) -> List<Prospect> {
  (first, end) = in_sight(trip)
  List.filled_by(end - first, i => prospect(trip, first + i))
}

fn prospect(trip: Trip, position: Int) -> Prospect {
  trouble = trip.ahead[position]

  // By then, this trouble and each one before it will have called for its obvious thing.
  var day = copy trip.day
  day.show_lacks(trip.ahead[..position + 1].filter_map(met => met.obvious))
  Prospect { trouble, with_us: trip.at_hand(trouble), could_remember: offers_on(day, trouble) }
}

// A thing has one free use, however many troubles it's listed under.
pub fn is_wanted_twice(prospects: [Prospect], thing: Thing) -> Bool {
  prospects.count(it => it.with_us.has(thing)) > 1
}

// The troubles up ahead that any of these things suits.
pub fn suited_by(prospects: [Prospect], things: [Thing]) -> List<Trouble> {
  prospects.map(it => it.trouble).filter(trouble => things.any(thing => trouble.yields_to(thing)))
}

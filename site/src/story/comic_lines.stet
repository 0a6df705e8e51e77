// The lines that tie the two comics together.
import ../rules/day { Day, capacity }
import ../rules/itinerary
import ../rules/lunch { coins_spent_with_lunch, stops_with_lunch }
import ../rules/memory { Stop }
import ../rules/town { clock, span }
import ../rules/trip { Episode, Trip }
import ./road_lines
import ./town_lines

// A permit or a lesson fills no crate, and so leaves the truck looking empty.
pub fn send_off(day: Day) -> Literal {
  if day.room_left() == capacity {
    "People asked what we were going to fetch."
  } else {
    "People laughed at how we had packed."
  }
}

// Where yesterday explains an episode, or else why it doesn't.
pub fn source(episode: Episode, day: Day) -> Text {
  thing = episode.answer.thing() else return road_lines.confession(episode.trouble, day)
  origin = day.memories.first_where(memory => memory.flashback.brings(thing))
    else panic("a trip only uses what was packed")
  "{thing.label}: see yesterday, {clock(origin.start)}, at {town_lines.the(origin.flashback.place)}."
}

// The troubles that an errand turned out to be for.
pub fn payoff(stop: Stop, trip: Trip) -> Text {
  if stop.activity is :lunch(_) { return "" }
  :errand(flashback) = stop.activity else return "A favor returned."
  helped = trip.episodes.filter(
    episode => episode.answer.thing() is some(thing) and flashback.brings(thing)
  )
  "Just in case of: {helped.map(episode => episode.trouble.label.lower_ascii()).join(", ")}."
}

pub fn evening(day: Day) -> Text {
  if day.memories.is_empty() { return "We had not left the yard." }
  coins = coins_spent_with_lunch(day).with_noun("coin", "coins")
  crates = (capacity - day.room_left()).with_noun("crate", "crates")
  walking = span(itinerary.minutes_walked(stops_with_lunch(day)))
  "We had walked for {walking}, spent {coins} and filled {crates}."
}

pub table verdict(stars: Int) -> Literal {
  0    => "If only we had packed that."
  1    => "Delivered, on blisters alone."
  2    => "Delivered, with one regret."
  else => "We thought of everything!"
}

// Yesterday's town: where each place is, when it's open, and how long the walks take.
// A time of day is a number of minutes after midnight.

pub fn at(hour: Int, minute: Int = 0) -> Int { hour * 60 + minute }

// The crew sets out from the yard in the morning, and has to be back there by evening.
pub const day_start: Int = at(8)
pub const day_end: Int = at(20)

const minutes_per_block = 15

// The town is a grid of three blocks by three.
pub table Place | label: Str    | column: Int | row: Int | opens: Int | closes: Int {
  bakery        | "Bakery"      | 0           | 0        | at(8)      | at(12)
  town_hall     | "Town hall"   | 1           | 0        | at(10)     | at(14)
  library       | "Library"     | 2           | 0        | at(13)     | at(18)
  cafe          | "Café"        | 0           | 1        | at(12)     | at(19)
  market        | "Market"      | 1           | 1        | at(8)      | at(13)
  theater       | "Theater"     | 2           | 1        | at(14)     | at(20)
  yard          | "Truck yard"  | 0           | 2        | day_start  | day_end
  scrapyard     | "Scrapyard"   | 1           | 2        | at(9)      | at(16)
  aunts         | "Aunt Zuzu's" | 2           | 2        | at(11)     | at(15)
}

// Opening hours are shown without their minutes.
claim every place: Place { place.opens % 60 == 0 and place.closes % 60 == 0 }

pub fn Place.hours(self) -> Text { "{@opens / 60}–{@closes / 60}" }

// The minutes that it takes to walk between two places, along the streets.
pub fn walk(from: Place, to: Place) -> Int {
  claim 0 <= result <= 60
  claim (result == 0) == (from == to)

  ((from.column - to.column).abs() + (from.row - to.row).abs()) * minutes_per_block
}

// A stop on the way never makes a walk shorter. That's why a day may ask for walking time between
// every pair of its stops without ruling out any day that could really be walked.
pub proof fn has_no_shortcuts(from: Place, by_way_of: Place, to: Place) {
  claim walk(from, to) <= walk(from, by_way_of) + walk(by_way_of, to)
}

pub fn clock(time: Int) -> Text { "{time / 60}:{(time % 60).zero_pad(2)}" }

pub fn span(minutes: Int) -> Text {
  match (minutes / 60, minutes % 60) {
    (0, rest) => "{rest} min"
    (hours, 0) => "{hours} h"
    (hours, rest) => "{hours} h {rest} min"
  }
}

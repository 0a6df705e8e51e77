// A memory is a flashback that has been given its time of day.
import ./flashbacks { Favor, Flashback }
import ./things { Thing }
import ./town { Place, day_end, day_start, walk }

pub type Time = Int where day_start <= it <= day_end

// Errands start on the quarter hour. This isn't part of Time, so that a save with some other minute
// in it is only cut short, like one that breaks any other rule.
pub const time_step = 15

pub data Memory { flashback: Flashback, start: Time }

// Lunch is only in the finished comic. Its guest is whoever has most recently tagged along.
pub type Activity = errand(Flashback) | favor(Favor) | lunch(guest: Thing?)

// A stretch of the day that the crew spent in one place.
pub data Stop { activity: Activity, place: Place, key start: Int, end: Int }

pub fn Memory.errand(self) -> Stop {
  end = @start + @flashback.minutes
  Stop { activity: :errand(@flashback), place: @flashback.place, start: @start, end }
}

pub fn appointment(favor: Favor) -> Stop {
  end = favor.start + favor.minutes
  Stop { activity: :favor(favor), place: favor.place, start: favor.start, end }
}

// The errand, and any favor that's owed for it.
pub fn Memory.stops(self) -> List<Stop> {
  claim result.size == if @flashback.complication is :favor(_) { 2 } else { 1 }
  claim result[0].activity == :errand(@flashback) and result[0].start == @start
  claim if @flashback.complication is :favor(favor) { result[1].activity == :favor(favor) }
  claim every stop in result { stop.keeps_its_terms() }

  if @flashback.complication is :favor(favor) {
    [@errand(), appointment(favor)]
  } else {
    [@errand()]
  }
}

// Whether the place is open throughout, and the crew can get there from the yard and back again.
pub fn Stop.is_possible(self) -> Bool {
  @place.opens <= @start < @end <= @place.closes
    and day_start + walk(:yard, @place) <= @start
    and @end + walk(@place, :yard) <= day_end
}

fn Stop.leads_to(self, next: Stop) -> Bool { @end + walk(@place, next.place) <= next.start }

pub fn Stop.is_clear_of(self, other: Stop) -> Bool { @leads_to(other) or other.leads_to(self) }

// Whether it could have happened on an otherwise empty day.
pub fn Memory.is_plausible(self) -> Bool {
  if @start % time_step != 0 { return false }
  if @flashback.complication is :favor(favor) and not @errand().leads_to(appointment(favor)) {
    return false
  }

  @stops().all(stop => stop.is_possible())
}

pub fn Memory.leaves_time_for(self, other: Memory) -> Bool {
  @stops().all(ours => other.stops().all(theirs => ours.is_clear_of(theirs)))
}

// Whether this got the crew banned from a place that `other` takes them to afterward.
pub fn Memory.bans(self, other: Memory) -> Bool {
  // A ban covers errands and favors alike, but only at its own place and only afterward.
  claim result == match @flashback.complication {
    :ban(place) => (other.flashback.place == place and other.start > @start)
      or (other.flashback.complication is :favor(favor)
        and favor.place == place
        and favor.start > @start)
    else => false
  }

  other.stops().any(stop => @bans_from(stop))
}

pub fn Memory.bans_from(self, stop: Stop) -> Bool {
  @flashback.complication == :ban(stop.place) and stop.start > @start
}

// The rest of this file is for the claims.

// A stop is where its activity says, and lasts just that long.
pub spec fn Stop.keeps_its_terms(self) -> Bool {
  match @activity {
    :errand(flashback) => @place == flashback.place and @end - @start == flashback.minutes
    :favor(favor) =>
      @place == favor.place and @start == favor.start and @end - @start == favor.minutes
    :lunch(_) => @place == :cafe and @end - @start == 30
  }
}

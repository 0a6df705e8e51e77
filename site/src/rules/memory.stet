// A memory is a flashback that has been given its time of day.
import ./flashbacks { Favor, Flashback }
import ./town { Place, day_end, day_start, walk }

pub type Time = Int where day_start <= it <= day_end

pub data Memory { flashback: Flashback, start: Time }

pub type Activity = errand(Flashback) | favor(Favor)

// A stretch of the day that the crew spent in one place.
pub data Stop { activity: Activity, place: Place, key start: Int, end: Int }

pub fn Memory.errand(self) -> Stop {
  end = @start + @flashback.minutes
  Stop { activity: :errand(@flashback), place: @flashback.place, start: @start, end }
}

pub fn appointment(favor: Favor) -> Stop {
  end = favor.start + favor.minutes
  Stop { activity: :favor(favor), place: favor.place, start: favor.start, end }
}

// The errand, and any favor that's owed for it.
pub fn Memory.stops(self) -> List<Stop> {
  if @flashback.complication is :favor(favor) {
    [@errand(), appointment(favor)]
  } else {
    [@errand()]
  }
}

pub fn Stop.is_in_opening_hours(self) -> Bool { @place.opens <= @start and @end <= @place.closes }

// Whether the crew can get here from the yard, and back again by evening.
pub fn Stop.is_in_reach(self) -> Bool {
  day_start + walk(:yard, @place) <= @start and @end + walk(@place, :yard) <= day_end
}

pub fn Stop.leads_to(self, next: Stop) -> Bool { @end + walk(@place, next.place) <= next.start }

// Whether it could have happened on an otherwise empty day.
pub fn Memory.is_plausible(self) -> Bool {
  if @flashback.complication is :favor(favor) and not @errand().leads_to(appointment(favor)) {
    return false
  }

  @stops().all(stop => stop.is_in_opening_hours() and stop.is_in_reach())
}

pub fn Memory.leaves_time_for(self, other: Memory) -> Bool {
  @stops().all(ours => other.stops().all(theirs => ours.leads_to(theirs) or theirs.leads_to(ours)))
}

// Whether this got the crew banned from a place that `other` takes them to afterward.
pub fn Memory.bans(self, other: Memory) -> Bool {
  other.stops().any(stop => @flashback.complication == :ban(stop.place) and stop.start > @start)
}

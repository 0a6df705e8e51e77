// The crossing: the troubles that the truck has met, and how the crew answered each.
import ./day { Day }
import ./memory { Memory }
import ./things { Thing }
import ./troubles { Trouble }

part proofs/trip

// How many troubles the crew will get through the hard way.
pub const patience = 2

// How many other troubles come before a pursuer catches up.
const head_start = 2

pub type Answer = remember(Memory) | unpack(Thing) | hard_way | give_up

pub type Move = answer(Answer) | drive_on

pub fn Answer.thing(self) -> Thing? {
  match self {
    :remember(memory) => memory.flashback.thing
    :unpack(thing) => thing
    :hard_way | :give_up => none
  }
}

pub data Episode { trouble: Trouble, answer: Answer }

pub type Phase = facing(Trouble) | past(Episode) | arrived | stranded

pub type Trip {
  pub readonly day: Day,
  pub readonly episodes: List<Episode>,
  // The troubles that the crew hasn't answered, starting with any that they're facing.
  pub readonly ahead: List<Trouble>,
  // Each thing on the truck can be unpacked once, beyond the trouble that it was remembered for.
  pub readonly used_up: List<Thing>,
  pub readonly phase: Phase,
}
  claim every episode in @episodes { bears_out(@day, @used_up, episode) }
  claim if @phase is :facing(trouble) { @ahead.first() == trouble and has_met(@day, trouble) }
  claim if @phase is :past(episode) { @episodes.last() == episode }
  // Yesterday holds just the flashbacks that the player chose, at the times that they chose.
  claim @day.memories == @episodes.flat_map(episode => memories_in(episode.answer))
  // No thing is unpacked twice, and only being unpacked uses it up.
  claim every thing: Thing {
    times_given(@episodes, :unpack(thing)) == if @used_up.has(thing) { 1 } else { 0 }
  }
  // The crew takes the hard way at most twice, and only gives up after the second time.
  claim times_given(@episodes, :hard_way) <= 2
  claim times_given(@episodes, :give_up) == if @phase == :stranded { 1 } else { 0 }
  claim if @phase == :stranded { times_given(@episodes, :hard_way) == 2 }
  claim if @phase == :arrived { @ahead.is_empty() }
  claim every method { @day.builds_on(old @day) }

pub fn Trip.new(take road: List<Trouble>) -> Trip {
  claim result.ahead == road and result.episodes.is_empty()
  claim every thing in result.day.lacks { road.first() is some(first) and first.obvious == thing }

  var day = Day()
  phase = meet(edit day, road.first())
  Trip { day, episodes: [], ahead: road, used_up: [], phase }
}

fn meet(edit day: Day, next: Trouble?) -> Phase {
  trouble = next else return :arrived
  if trouble.obvious is some(thing) { day.show_lacks([thing]) }
  :facing(trouble)
}

pub fn Trip.patience_left(self) -> Int {
  patience - @episodes.count(episode => episode.answer is :hard_way)
}

pub fn Trip.can_unpack(self, thing: Thing) -> Bool {
  @day.has_packed(thing) and not @used_up.has(thing)
}

// What's already on the truck, and would help.
pub fn Trip.at_hand(self, trouble: Trouble) -> List<Thing> {
  trouble.remedies().filter(thing => @can_unpack(thing))
}

pub fn Trip.allows(self, answer: Answer) -> Bool {
  :facing(trouble) = @phase else return false
  match answer {
    :remember(memory) => trouble.yields_to(memory.flashback.thing) and @day.fits(memory)
    :unpack(thing) => trouble.yields_to(thing) and @can_unpack(thing)
    :hard_way => @at_hand(trouble).is_empty() and @patience_left() > 0
    :give_up => @at_hand(trouble).is_empty() and @patience_left() <= 0
  }
}

// Returns false if the answer isn't allowed.
pub fn Trip.answer(edit self, answer: Answer) -> Bool {
  claim result == old @allows(answer)
  claim result or identical(self, old self)
  claim if result and old @phase is :facing(trouble) {
    @episodes == old @episodes + [Episode { trouble, answer }]
      and (answer == :give_up or @phase == :past(Episode { trouble, answer }))
  }

  claim if result { @day.memories == old @day.memories + memories_in(answer) }
  claim if result {
    every thing: Thing {
      @day.lacks.has(thing) == (old @day.lacks.has(thing) or shows_lack(old self, answer, thing))
    }
  }

  claim if result { @ahead == with_pursuer(old @ahead[1..], answer) }

  :facing(trouble) = @phase else return false
  if not @allows(answer) { return false }
  _ = @ahead.remove(0)
  match answer {
    :remember(memory) => {
      @day.remember(memory)
      if memory.flashback.complication is :pursuer(pursuer) {
        @ahead.insert(min(head_start, @ahead.size), troubles.caused_by(pursuer))
      }
    }
    :unpack(thing) => @used_up.push(thing)
    :hard_way | :give_up => @day.show_lacks(trouble.remedies())
  }

  episode = Episode { trouble, answer }
  @episodes.push(episode)
  @phase = if answer is :give_up { :stranded } else { :past(episode) }
  true
}

pub fn Trip.drive_on(edit self) {
  claim @phase is not :past(_)
  claim old @phase is :past(_) or identical(self, old self)
  claim @episodes == old @episodes and @ahead == old @ahead

  // The only new lack is the next trouble's obvious thing.
  claim every thing in @day.lacks {
    old @day.lacks.has(thing) or (@phase is :facing(trouble) and trouble.obvious == thing)
  }

  if @phase is :past(_) { @phase = meet(edit @day, @ahead.first()) }
}

pub fn Trip.is_over(self) -> Bool { @phase is :arrived | :stranded }

pub const most_stars: Int = patience + 1

// Reaching the sea earns a star, and the crew keeps any stars of patience that they have left.
pub fn Trip.stars(self) -> Int {
  claim result == if @phase == :arrived { 3 - times_given(@episodes, :hard_way) } else { 0 }

  if @phase == :arrived { 1 + @patience_left() } else { 0 }
}

// The rest of this file is for the claims.

// The trip after a move, or none if the move is refused.
pub fn moved(take trip: Trip, move: Move) -> Trip? {
  claim if result is some(next) { next.day.builds_on(old trip.day) }

  match move {
    :answer(choice) => if not trip.answer(choice) { return none }
    :drive_on => trip.drive_on()
  }

  trip
}

spec fn times_given(episodes: [Episode], answer: Answer) -> Int {
  episodes.count(episode => episode.answer == answer)
}

spec fn memories_in(answer: Answer) -> [Memory] {
  if answer is :remember(memory) { [memory] } else { [] }
}

spec fn has_met(day: Day, trouble: Trouble) -> Bool {
  if trouble.obvious is some(thing) { day.lacks.has(thing) != day.has_packed(thing) } else { true }
}

// The two comics agree. Whatever got the truck past a trouble was packed yesterday, and if the crew
// had to do without, then yesterday left them nothing that would have helped.
spec fn bears_out(day: Day, used_up: [Thing], episode: Episode) -> Bool {
  has_met(day, episode.trouble) and match episode.answer.thing() {
    some(thing) => day.has_packed(thing) and episode.trouble.yields_to(thing)
    none => every thing: Thing {
      if episode.trouble.yields_to(thing) { day.lacks.has(thing) or used_up.has(thing) }
    }
  }
}

// A flashback shows the lack that's its catch, and doing without shows what would have helped.
spec fn shows_lack(trip: Trip, answer: Answer, thing: Thing) -> Bool {
  match answer {
    :remember(memory) => memory.flashback.complication == :lack(thing)
    :unpack(_) => false
    :hard_way | :give_up =>
      trip.phase is :facing(trouble) and trouble.yields_to(thing) and not trip.day.has_packed(thing)
  }
}

// A pursuer catches up after two more troubles, or else at the end of the road.
spec fn with_pursuer(road: [Trouble], answer: Answer) -> [Trouble] {
  :remember(memory) = answer else return road
  :pursuer(pursuer) = memory.flashback.complication else return road
  lead = min(2, road.size)
  road[..lead] + [troubles.caused_by(pursuer)] + road[lead..]
}

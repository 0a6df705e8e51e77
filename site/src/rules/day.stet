// Yesterday, as far as the story has fixed it. The game's rules are the claims on Day, so no code
// can make a day that breaks them.
import ./flashbacks { Flashback }
import ./memory { Memory, Stop, Time, time_step }
import ./things { Thing }
import ./town { day_end, day_start, walk }
import ./troubles { Trouble }

part proofs/day

// Claims throughout rules/ often give a number bare, such as 14 coins, 15 minutes or 2 hard ways,
// where the code names a constant. A claim that used the constant would still hold if the constant
// were changed by mistake, so leave those numbers as they are.

pub const budget = 14
pub const capacity = 9

pub type Day { pub readonly memories: List<Memory>, pub readonly lacks: List<Thing> }
  // Every stop is made while its place is open, and within a walk of the day's two ends.
  claim every memory in @memories { memory.is_plausible() }
  claim every memory in @memories { memory.start % 15 == 0 }
  // Any two memories leave time to walk between their stops, and neither breaks the other's ban.
  claim every later in 0..@memories.size {
    every earlier in 0..later { agree(@memories[earlier], @memories[later]) }
  }
  claim 0 <= @memories.sum(cost) <= budget
  claim 0 <= @memories.sum(bulk) <= capacity
  // Nothing was packed that the story has shown to be missing, on the road or in a flashback.
  claim every memory in @memories {
    every thing in @lacks { not memory.flashback.brings(thing) }
  }
  claim every memory in @memories {
    if memory.flashback.complication is :lack(thing) { @lacks.has(thing) }
  }
  claim every method { @builds_on(old self) }

fn cost(memory: Memory) -> Int { memory.flashback.cost }
fn bulk(memory: Memory) -> Int { memory.flashback.bulk() }

fn agree(a: Memory, b: Memory) -> Bool {
  a.flashback != b.flashback and a.leaves_time_for(b) and not a.bans(b) and not b.bans(a)
}

pub fn Day.new() -> Day { Day { memories: [], lacks: [] } }

pub fn Day.coins_left(self) -> Int {
  claim 0 <= result <= budget
  claim result + @memories.sum(memory => memory.flashback.cost) == 14

  budget - @memories.sum(cost)
}

pub fn Day.room_left(self) -> Int {
  claim 0 <= result <= capacity
  claim result + @memories.sum(memory => memory.flashback.bulk()) == 9

  capacity - @memories.sum(bulk)
}

pub fn Day.has_packed(self, thing: Thing) -> Bool {
  @memories.any(memory => memory.flashback.brings(thing))
}

// Why a flashback can't have happened.
pub type Objection =
  | already_packed
  | shown_missing(Thing)
  | shown_packed(Thing)
  | too_costly
  | too_bulky
  | no_time
  | banned

// The objections that no choice of hour would get around.
fn Day.standing_objection(self, flashback: Flashback) -> Objection? {
  if @memories.any(memory => memory.flashback == flashback) { return :already_packed }
  if @lacks.first_where(thing => flashback.brings(thing)) is some(thing) {
    return :shown_missing(thing)
  }

  if flashback.complication is :lack(thing) and @has_packed(thing) { return :shown_packed(thing) }
  if flashback.cost > @coins_left() { return :too_costly }
  if flashback.bulk() > @room_left() { return :too_bulky }
  none
}

pub fn Day.fits(self, memory: Memory) -> Bool {
  @standing_objection(memory.flashback) is none
    and memory.is_plausible()
    and @memories.all(fixed => agree(fixed, memory))
}

// Every time at which the flashback could have started, earliest first.
pub fn Day.starts(self, flashback: Flashback) -> List<Time> {
  // A save or a link can hold just the times that the player is offered.
  claim every start: Time { result.has(start) == @fits(Memory { flashback, start }) }

  quarter_hours().filter(start => @fits(Memory { flashback, start }))
}

pub fn quarter_hours() -> List<Time> {
  claim every time: Time {
    if time % time_step == 0 { result.has(time) }
  }

  claim every i in 0..result.size { result[i] == day_start + i * time_step }

  var times = List<Time>()
  for time in day_start..=day_end by time_step { times.push(time) }
  times
}

// This is none just when the flashback can be offered.
pub fn Day.objection(self, flashback: Flashback) -> Objection? {
  claim (result is none) == not @starts(flashback).is_empty()

  // The player is shown this reason, so it must be true, and above all not invent a lack.
  claim match result {
    some(:already_packed) => @has_packed(flashback.thing)
    some(:shown_missing(thing)) => flashback.brings(thing) and @lacks.has(thing)
    some(:shown_packed(thing)) => flashback.complication == :lack(thing) and @has_packed(thing)
    some(:too_costly) => flashback.cost > @coins_left()
    some(:too_bulky) => flashback.bulk() > @room_left()
    some(:banned) => any start: Time {
      memory = Memory { flashback, start }
      memory.is_plausible()
        and (every fixed in @memories { fixed.leaves_time_for(memory) })
        and any fixed in @memories { fixed.bans(memory) or memory.bans(fixed) }
    }
    // For want of time, see `holds_no_time_back` in proofs/itinerary.stet.
    some(:no_time) | none => true
  }

  if not @starts(flashback).is_empty() { return none }
  @standing_objection(flashback) else if @has_gap_for(flashback) { :banned } else { :no_time }
}

fn Day.has_gap_for(self, flashback: Flashback) -> Bool {
  quarter_hours().any(start => {
    memory = Memory { flashback, start }
    memory.is_plausible() and @memories.all(fixed => fixed.leaves_time_for(memory))
  })
}

// The flashbacks that the player may choose from at this trouble.
pub fn Day.offers(self, trouble: Trouble) -> List<Flashback> {
  claim every flashback: Flashback {
    result.has(flashback)
      == (trouble.yields_to(flashback.thing) and not @starts(flashback).is_empty())
  }

  Flashback.all.filter(
    flashback => trouble.yields_to(flashback.thing) and @objection(flashback) is none
  )
}

pub fn Day.remember(edit self, memory: Memory) {
  proved require @fits(memory)
  claim @memories == old @memories + [memory]
  claim every thing: Thing {
    @lacks.has(thing) == (old @lacks.has(thing) or memory.flashback.complication == :lack(thing))
  }

  if memory.flashback.complication is :lack(thing) and not @lacks.has(thing) { @lacks.push(thing) }
  @memories.push(memory)
}

// Has the story show that the crew is without these things, apart from any that they've packed.
pub fn Day.show_lacks(edit self, things: [Thing]) {
  claim every thing: Thing {
    @lacks.has(thing) == (old @lacks.has(thing) or (things.has(thing) and not @has_packed(thing)))
  }

  claim @memories == old @memories

  @lacks.append(things.filter(thing => not @has_packed(thing) and not @lacks.has(thing)))
}

// The rest of this file is for the claims.

// What has been fixed stays as it is, and a lack that has been shown is never forgotten.
pub spec fn Day.builds_on(self, earlier: Day) -> Bool {
  earlier.memories.size <= @memories.size
    and (every i in 0..earlier.memories.size { @memories[i] == earlier.memories[i] })
    and every thing in earlier.lacks { @lacks.has(thing) }
}

// The player's choices, which are all that's saved or shared. A trip is always rebuilt by playing
// them again, so a logbook that was edited by hand can't break a rule.
import json { Json }
import ./roads { RoadNumber }
import ./trip { Answer, Trip }

pub data Logbook {
  road: RoadNumber = 1,
  answers: List<Answer> = [],
  // Whether the player has moved on from the last answer, or from town if there's none yet.
  has_driven_on: Bool = false,
}

pub Logbook is Json

pub fn Logbook.has_set_out(self) -> Bool { @has_driven_on or not @answers.is_empty() }

// Stops at the first answer that the rules don't allow.
pub fn Logbook.replay(self) -> Trip {
  claim result.episodes.size <= @answers.size
  claim result.episodes.map(episode => episode.answer) == @answers[..result.episodes.size]
  claim is_replay_of(self, result)

  var played = Trip(roads.road(@road))
  for done, answer in @answers {
    invariant trip_after(@road, @answers[..done]) == played
    invariant played.episodes.map(episode => episode.answer) == @answers[..done]

    played.drive_on()
    if not played.answer(answer) { return played }
  }

  if @has_driven_on { played.drive_on() }
  played
}

pub type Move = answer(Answer) | drive_on

// The logbook to save after a move.
pub fn Logbook.after(self, move: Move) -> Logbook {
  claim result.road == @road

  :answer(choice) = move else return Logbook { ..self, has_driven_on: true }
  played = @replay()
  if not played.allows(choice) { return self }
  Logbook { road: @road, answers: @answers[..played.episodes.size] + [choice] }
}

// Playing the new logbook from its start comes to the same as making just that move on the trip so
// far, even if the old one was forged. So no move changes a fixed flashback or forgets a lack.
pub proof fn replay_carries_on(log: Logbook, move: Move, was: Trip, now: Trip) {
  require identical(was, log.replay()) and identical(now, log.after(move).replay())

  spec is_refused = move is :answer(choice) and not was.allows(choice)
  claim if is_refused { now == was } else { moved(was, move) == now }
  claim now.day.builds_on(was.day)

  match move {
    :answer(choice) => if not is_refused { answers_once(log, was, choice, log.after(move), now) }
    :drive_on => drives_once(log, was, log.after(move), now)
  }
}

// The rest of this file is for claims. `started` and `moved` return optionals because a
// recursive spec can't take it for granted that code returns.
fn started(road: RoadNumber) -> Trip? { Trip(roads.road(road)) }

pub fn moved(take trip: Trip, move: Move) -> Trip? {
  claim if result is some(next) { next.day.builds_on(old trip.day) }

  match move {
    :answer(choice) => if not trip.answer(choice) { return none }
    :drive_on => trip.drive_on()
  }

  trip
}

// The trip just after the last of these answers, or none if any of them is refused.
spec fn trip_after(road: RoadNumber, answers: [Answer]) -> Trip? {
  last = answers.last() else return started(road)
  answered = try trip_after(road, answers[..answers.size - 1])
  moved(try moved(answered, :drive_on), :answer(last))
}

spec fn is_replay_of(log: Logbook, trip: Trip) -> Bool {
  kept = trip.episodes.size
  if kept > log.answers.size { return false }
  answered = trip_after(log.road, log.answers[..kept]) else return false
  if kept == log.answers.size and not log.has_driven_on { return answered == trip }
  moved(answered, :drive_on) returns _
    and moved(answered, :drive_on) is some(facing)
    and facing == trip
    and (kept == log.answers.size or not facing.allows(log.answers[kept]))
}

proof fn answers_once(log: Logbook, was: Trip, choice: Answer, next: Logbook, now: Trip) {
  require is_replay_of(log, was) and is_replay_of(next, now) and was.allows(choice)
  require next.road == log.road and not next.has_driven_on
  require next.answers == log.answers[..was.episodes.size] + [choice]
  claim moved(was, :answer(choice)) == now
  claim now.day.builds_on(was.day)

  // The new replay gets through the answers that were kept, and so comes to `was` again.
  kept = was.episodes.size
  prove next.answers.size == kept + 1 and next.answers[kept] == choice
  prove next.answers[..kept] == log.answers[..kept]
  keeps_at_least(next, now, kept)
  prove trip_after(log.road, next.answers[..kept]) is some(answered)
    and (answered == was or moved(answered, :drive_on) == was)
  prove now.episodes.size == kept + 1
  prove trip_after(log.road, next.answers) == now
}

proof fn drives_once(log: Logbook, was: Trip, next: Logbook, now: Trip) {
  require is_replay_of(log, was) and is_replay_of(next, now)
  require next == Logbook { ..log, has_driven_on: true }
  claim moved(was, :drive_on) == now
  claim now.day.builds_on(was.day)

  // Each replay gets as far as the other, so they stop at the same answer.
  keeps_at_least(next, now, was.episodes.size)
  keeps_at_least(log, was, now.episodes.size)
}

// A replay doesn't stop within a run of answers that are all allowed.
proof fn keeps_at_least(log: Logbook, trip: Trip, count: Int) {
  require is_replay_of(log, trip) and 0 <= count <= log.answers.size
  require trip_after(log.road, log.answers[..count]) is not none
  claim trip.episodes.size >= count

  if count > 0 {
    keeps_at_least(log, trip, count - 1)
    prove trip_after(log.road, log.answers[..count - 1]) is some(answered)
      and moved(answered, :drive_on) is some(facing)
      and facing.allows(log.answers[count - 1])
  }
}

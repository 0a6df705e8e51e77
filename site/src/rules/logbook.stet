// The player's choices, which are all that's saved or shared. A trip is always rebuilt by playing
// them again, so a logbook that was edited by hand can't break a rule.
import json { Json }
import ./roads { RoadNumber }
import ./trip { Answer, Move, Trip, moved }

part proofs/logbook

pub data Logbook {
  road: RoadNumber = 1,
  answers: List<Answer> = [],
  // Whether the player has moved on from the last answer, or from town if there's none yet.
  has_driven_on: Bool = false,
}

pub Logbook is Json

pub fn Logbook.has_set_out(self) -> Bool { @has_driven_on or not @answers.is_empty() }

// Stops at the first answer that the rules don't allow.
pub fn Logbook.replay(self) -> Trip {
  claim result.episodes.size <= @answers.size
  claim result.episodes.map(episode => episode.answer) == @answers[..result.episodes.size]
  claim is_replay_of(self, result)

  var played = Trip(roads.road(@road))
  for done, answer in @answers {
    invariant trip_after(@road, @answers[..done]) == played
    invariant played.episodes.map(episode => episode.answer) == @answers[..done]

    played.drive_on()
    if not played.answer(answer) { return played }
  }

  if @has_driven_on { played.drive_on() }
  played
}

// The logbook to save after a move.
pub fn Logbook.after(self, move: Move) -> Logbook {
  claim result.road == @road

  :answer(choice) = move else return Logbook { ..self, has_driven_on: true }
  played = @replay()
  if not played.allows(choice) { return self }
  Logbook { road: @road, answers: @answers[..played.episodes.size] + [choice] }
}

// The rest of this file is for the claims.

// This returns an optional because a recursive spec can't take it for granted that code returns.
fn started(road: RoadNumber) -> Trip? { Trip(roads.road(road)) }

// The trip just after the last of these answers, or none if any of them is refused.
spec fn trip_after(road: RoadNumber, answers: [Answer]) -> Trip? {
  last = answers.last() else return started(road)
  answered = try trip_after(road, answers[..answers.size - 1])
  moved(try moved(answered, :drive_on), :answer(last))
}

spec fn is_replay_of(log: Logbook, trip: Trip) -> Bool {
  kept = trip.episodes.size
  if kept > log.answers.size { return false }
  answered = trip_after(log.road, log.answers[..kept]) else return false
  if kept == log.answers.size and not log.has_driven_on { return answered == trip }
  moved(answered, :drive_on) returns _
    and moved(answered, :drive_on) is some(facing)
    and facing == trip
    and (kept == log.answers.size or not facing.allows(log.answers[kept]))
}

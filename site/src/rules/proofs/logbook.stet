// The save that a move makes plays back as the old trip with just that move added.
part of logbook

// Playing the new logbook from its start comes to the same as making just that move on the trip so
// far, even if the old one was forged. So no move changes a fixed flashback or forgets a lack.
pub proof fn replay_carries_on(log: Logbook, move: Move, was: Trip, now: Trip) {
  require identical(was, log.replay()) and identical(now, log.after(move).replay())

  spec is_refused = move is :answer(choice) and not was.allows(choice)
  claim if is_refused { now == was } else { moved(was, move) == now }
  claim now.day.builds_on(was.day)

  match move {
    :answer(choice) => if not is_refused { answers_once(log, was, choice, log.after(move), now) }
    :drive_on => drives_once(log, was, log.after(move), now)
  }
}

proof fn answers_once(log: Logbook, was: Trip, choice: Answer, next: Logbook, now: Trip) {
  require is_replay_of(log, was) and is_replay_of(next, now) and was.allows(choice)
  require next.road == log.road and not next.has_driven_on
  require next.answers == log.answers[..was.episodes.size] + [choice]
  claim moved(was, :answer(choice)) == now
  claim now.day.builds_on(was.day)

  // The new replay gets through the answers that were kept, and so comes to `was` again.
  kept = was.episodes.size
  prove next.answers.size == kept + 1 and next.answers[kept] == choice
  prove next.answers[..kept] == log.answers[..kept]
  keeps_at_least(next, now, kept)
  prove trip_after(log.road, next.answers[..kept]) is some(answered)
    and (answered == was or moved(answered, :drive_on) == was)
  prove now.episodes.size == kept + 1
  prove trip_after(log.road, next.answers) == now
}

proof fn drives_once(log: Logbook, was: Trip, next: Logbook, now: Trip) {
  require is_replay_of(log, was) and is_replay_of(next, now)
  require next == Logbook { ..log, has_driven_on: true }
  claim moved(was, :drive_on) == now
  claim now.day.builds_on(was.day)

  // Each replay gets as far as the other, so they stop at the same answer.
  keeps_at_least(next, now, was.episodes.size)
  keeps_at_least(log, was, now.episodes.size)
}

// A replay doesn't stop within a run of answers that are all allowed.
proof fn keeps_at_least(log: Logbook, trip: Trip, count: Int) {
  require is_replay_of(log, trip) and 0 <= count <= log.answers.size
  require trip_after(log.road, log.answers[..count]) is not none
  claim trip.episodes.size >= count

  if count > 0 {
    keeps_at_least(log, trip, count - 1)
    prove trip_after(log.road, log.answers[..count - 1]) is some(answered)
      and moved(answered, :drive_on) is some(facing)
      and facing.allows(log.answers[count - 1])
  }
}

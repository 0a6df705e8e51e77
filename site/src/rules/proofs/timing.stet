// What a time is said to shut out is what it does shut out.
part of timing

// Once a flashback is fixed, the others that have stopped fitting are just those that were listed.
pub proof fn shuts_out_just_what_it_says(was: Trip, memory: Memory, now: Trip, option: Timing) {
  require moved(was, :answer(:remember(memory))) == now
  require timings(was.day, memory.flashback).has(option) and option.start == memory.start
  claim every other: Flashback {
    option.shut_out.has(other)
      == (other != memory.flashback
        and not was.day.starts(other).is_empty()
        and now.day.starts(other).is_empty())
  }

  prove is_true_of(option, was.day, memory.flashback)

  // The trip ends up with the same memories and lacks as the day that was tried out.
  spec after = fixing(was.day, memory)
  prove now.day.memories == after.memories
  prove now.day.builds_on(after) and after.builds_on(now.day)
  prove every other: Flashback {
    fits_somewhere(now.day, other) == fits_somewhere(after, other)
  } by {
    day.lacks_rule_out_just_their_things(after, now.day, other)
    day.lacks_rule_out_just_their_things(now.day, after, other)
  }
}

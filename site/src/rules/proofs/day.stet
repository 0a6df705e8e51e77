// What a new lack does to the flashbacks that fit a day.
part of day

// A new lack rules out the flashbacks that would bring its thing, and no others.
pub proof fn lacks_rule_out_just_their_things(earlier: Day, later: Day, flashback: Flashback) {
  require later.memories == earlier.memories and later.builds_on(earlier)
  claim later.starts(flashback).is_empty()
    == (earlier.starts(flashback).is_empty()
      or any thing in later.lacks { flashback.brings(thing) })

  // A time that fits either day fits the other, unless a new lack is in the way.
  if earlier.starts(flashback).first() is some(start) {
    prove later.fits(Memory { flashback, start })
      or any thing in later.lacks { flashback.brings(thing) }
  }

  if later.starts(flashback).first() is some(start) {
    prove earlier.fits(Memory { flashback, start })
  }
}

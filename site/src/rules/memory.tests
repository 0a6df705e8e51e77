import ./town { at }

fn could_start(flashback: Flashback, start: Time) -> Bool {
  Memory { flashback, start }.is_plausible()
}

test "an errand starts and ends within opening hours" {
  expect not could_start(:planks, at(8, minute: 45)) and could_start(:planks, at(9))
  expect could_start(:planks, at(15)) and not could_start(:planks, at(15, minute: 15))
}

test "the crew needs time to walk from the yard and back" {
  expect not could_start(:cake, at(8, minute: 15)) and could_start(:cake, at(8, minute: 30))
  expect could_start(:tuba, at(18)) and not could_start(:tuba, at(18, minute: 15))
}

test "a favor is returned after it's owed, and never before" {
  expect could_start(:costumes, at(17)) and not could_start(:costumes, at(17, minute: 15))
}

test "every flashback could have happened at some time" {
  flashback = each(Flashback.all)
  expect any hour in 8..20 { could_start(flashback, at(hour)) }
}

test "two errands need the walk between them, whichever comes first" {
  planks = Memory { flashback: :planks, start: at(10) }
  rope_at = [at(9), at(9, minute: 15), at(11), at(11, minute: 15)]
  fits = rope_at.map(start => planks.leaves_time_for(Memory { flashback: :rope, start }))
  expect fits == [true, false, false, true]
}

test "a ban covers only what comes after it" {
  rope = Memory { flashback: :rope, start: at(10) }
  expect rope.bans(Memory { flashback: :fireworks, start: at(11) })
  expect not rope.bans(Memory { flashback: :fireworks, start: at(9) })
  expect not rope.bans(Memory { flashback: :planks, start: at(12) })
}

import ./memory { Memory }

test "the next trouble shows nothing until the player drives on" {
  answers: List<Answer> = [
    :remember(Memory { flashback: :planks, start: 540 }),
    :hard_way,
    :unpack(:goat),
  ]
  expect not Logbook { answers }.replay().day.lacks.has(:permit)
  expect Logbook { answers, has_driven_on: true }.replay().day.lacks.has(:permit)
}

test "a forged answer is dropped, with all that follows it" {
  forged = Logbook { answers: [:hard_way, :unpack(:rope), :hard_way] }.replay()
  expect forged.episodes.size == 1 and forged.phase == :facing(:engine)
}

test "a save is cut short at an errand that starts between quarter hours" {
  answers: List<Answer> = [
    :remember(Memory { flashback: :planks, start: 540 }),
    :remember(Memory { flashback: :magnet, start: 601 }),
  ]
  forged = Logbook { answers }.replay()
  expect forged.episodes.size == 1 and forged.phase == :facing(:engine)
}

test "a move after a forged answer takes its place, and doesn't bring back what followed it" {
  forged = Logbook { answers: [:hard_way, :unpack(:rope), :give_up] }
  expect forged.after(:answer(:hard_way)) == Logbook { answers: [:hard_way, :hard_way] }
  expect forged.after(:answer(:give_up)) == forged
  expect forged.after(:drive_on).replay() == forged.replay()
}

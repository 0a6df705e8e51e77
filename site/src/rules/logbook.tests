import ./helpers { fixed }

test "the next trouble shows nothing until the player drives on" {
  answers: List<Answer> = [fixed(:planks, 9), :hard_way, :unpack(:goat)]
  expect not Logbook { answers }.replay().day.lacks.has(:permit)
  expect Logbook { answers, has_driven_on: true }.replay().day.lacks.has(:permit)
}

test "a forged answer is dropped, with all that follows it" {
  forged = Logbook { answers: [:hard_way, :unpack(:rope), :hard_way] }.replay()
  expect forged.episodes.size == 1 and forged.phase == :facing(:engine)
}

test "a save is cut short at an errand that starts between quarter hours" {
  forged = Logbook { answers: [fixed(:planks, 9), fixed(:magnet, 10, minute: 1)] }.replay()
  expect forged.episodes.size == 1 and forged.phase == :facing(:engine)
}

test "a move after a forged answer takes its place, and doesn't bring back what followed it" {
  forged = Logbook { answers: [:hard_way, :unpack(:rope), :give_up] }
  expect forged.after(:answer(:hard_way)) == Logbook { answers: [:hard_way, :hard_way] }
  expect forged.after(:answer(:give_up)) == forged
  expect forged.after(:drive_on).replay() == forged.replay()
}

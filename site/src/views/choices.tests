import ../rules/memory { Memory }

test "the hard way doesn't say that a used-up thing will be missing" {
  var played = Trip([:soft_sand, :gorge, :dune])
  for answer in [Answer.remember(Memory { flashback: :planks, start: 540 }), :unpack(:planks)] {
    expect played.answer(answer)
    played.drive_on()
  }

  expect hard_way_terms(played, :dune).ends_with("we have no shovel, no compass and no permit.")
}

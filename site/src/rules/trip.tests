import ./helpers { fixed }

fn played(road: [Trouble], answers: [Answer]) -> Trip {
  var trip = Trip(road)
  for answer in answers {
    if not trip.answer(answer) { panic("an answer was refused") }
    trip.drive_on()
  }

  trip
}

test "meeting a trouble shows that the obvious thing is missing" {
  trip = Trip([:soft_sand])
  expect trip.day.lacks == [:shovel] and not trip.allows(fixed(:shovel, 10))
  expect trip.day.offers(:soft_sand) == [:planks, :baguette, :camel_talk]
}

test "what was packed for one trouble is free for the next" {
  trip = played([:soft_sand, :gorge, :camel], [fixed(:planks, 9)])
  expect trip.day.lacks == [:shovel] and trip.at_hand(:gorge) == [:planks]
  expect trip.allows(:unpack(:planks)) and not trip.allows(:hard_way)
  expect not trip.allows(:unpack(:goat)) and not trip.allows(:unpack(:rope))
}

test "a thing can only be unpacked once, and isn't called missing afterward" {
  var trip = played([:soft_sand, :gorge, :dune], [fixed(:planks, 9), :unpack(:planks)])
  expect not trip.allows(:unpack(:planks)) and not trip.allows(fixed(:planks, 14))
  expect trip.answer(:hard_way)
  expect trip.day.lacks == [:shovel, :compass, :permit]
}

test "the hard way shows that nothing which would have helped was packed" {
  trip = played([:soft_sand, :wheel], [:hard_way])
  expect trip.day.lacks == [:shovel, :planks, :baguette, :camel_talk, :goat]
  expect trip.day.offers(:wheel) == [:magnet, :engine_lore]
}

test "the crew can only give up once their patience has run out" {
  expect not Trip([:camel]).allows(:give_up)
  var trip = played([:soft_sand, :wheel, :camel, :dune], [:hard_way, :hard_way])
  expect not trip.answer(:hard_way)
  expect trip.answer(:give_up)
  trip.drive_on()
  expect trip.phase == :stranded
}

test "a trouble is answered once" {
  var trip = Trip([:soft_sand, :border])
  expect trip.answer(:hard_way)
  expect not trip.answer(:hard_way)
  expect trip.patience_left() == 1 and not trip.day.lacks.has(:permit)
}

test "a pursuer catches up after two more troubles, or else at the end of the road" {
  expect played([:hermit, :dune, :gorge, :film], [fixed(:cake, 9)]).ahead
    == [:dune, :gorge, :bees, :film]
  expect played([:boulder], [fixed(:shovel, 10)]).phase == :facing(:mayor)
  expect played([:boulder], [fixed(:rope, 10)]).phase == :arrived
}

test "each time that the crew takes the hard way costs a star" {
  expect played([:boulder], [fixed(:rope, 10)]).stars() == 3
  expect played([:boulder], [:hard_way]).stars() == 2
  expect played([:boulder, :camel], [:hard_way, :hard_way]).stars() == 1
}

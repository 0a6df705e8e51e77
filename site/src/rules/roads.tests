import ./memory { Memory }
import ./trip { Answer, Trip }

// Tries each flashback at its earliest and latest times, and never takes the hard way.
fn can_finish(trip: Trip) -> Bool {
  :facing(trouble) = trip.phase else return trip.phase == :arrived
  var answers: List<Answer> = trip.at_hand(trouble).map(thing => Answer.unpack(thing))
  answers.truncate(1)
  for flashback in trip.day.offers(trouble) {
    starts = trip.day.starts(flashback)
    for start in [starts[0], starts[starts.size - 1]] {
      answers.push(:remember(Memory { flashback, start }))
    }
  }

  answers.any(answer => {
    var next = copy trip
    _ = next.answer(answer)
    next.drive_on()
    can_finish(next)
  })
}

test "every road can be crossed without the hard way" {
  expect can_finish(Trip(road(each(1..=road_count))))
}

test "a road has twelve different troubles, and no pursuer that wasn't provoked" {
  met = Set.of(road(each(1..=road_count)))
  expect met.size == 12 and not met.has(:bees) and not met.has(:mayor)
}

test "the first road comes after the last" { expect next_road(1) == 2 and next_road(40) == 1 }

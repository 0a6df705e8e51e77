import random
import ./helpers { first_crossing_code }
import ./trip { Trip }

fn every_answer(trip: Trip) -> List<Answer> {
  var answers: List<Answer> = [:hard_way, :give_up]
  for thing in Thing.all { answers.push(:unpack(thing)) }
  for flashback in Flashback.all {
    for start in trip.day.starts(flashback) { answers.push(:remember(Memory { flashback, start })) }
  }

  answers.filter(answer => trip.allows(answer))
}

fn random_trip(road: RoadNumber, seed: u16) -> Logbook {
  var log = Logbook { road, has_driven_on: true }, dice = random.new(seed)
  while dice.choice(every_answer(log.replay())) is some(answer) { log.answers.push(answer) }
  log
}

test "any trip comes to an end, and reads back from its code" (road: RoadNumber, seed: u16) {
  log = random_trip(road, seed)
  expect log.answers.size <= 14
  expect decode(encode(log)) == log
}

test "any save that shows comics has a code for the same trip" (rest: Logbook, seed: u16) {
  save = Logbook { ..rest, answers: random_trip(rest.road, seed).answers + rest.answers }
  if save.replay().is_over() { expect decode(encode(save))?.replay() == save.replay() }
}

test "a code is refused if it's garbled, cut short, too long or against the rules" {
  expect decode("1-hard_way-hard_way-give_up") is not none
  code = each(
    "",
    "1",
    "0-give_up",
    "41-give_up",
    "1-planks.99999",
    "1-hard_way-hard_way",
    "1-hard_way-hard_way-give_up-goat",
    "1-shovel.600-hard_way-hard_way-give_up",
    "1-planks.480-hard_way-goat-hard_way-give_up",
  )
  expect decode(code) is none
}

test "a code is refused if an errand starts between quarter hours" {
  code = first_crossing_code()
  expect decode(code) is not none
  expect decode(code.replace("camel_talk.825", "camel_talk.826")) is none
  expect decode(code.replace("camel_talk.825", "camel_talk.840")) is not none
}

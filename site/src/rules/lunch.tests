import ./flashbacks { Flashback }
import ./helpers { day_with }
import ./itinerary { can_be_lived, minutes_walked, plain_stops, plain_walk }
import ./memory { Memory }
import ./published { old_links }
import ./town { Place, clock }

fn lunch_time(day: Day) -> Text {
  lunch = stops_with_lunch(day).first_where(stop => stop.activity is :lunch(_))
  if lunch is some(stop) { clock(stop.start) } else { "none" }
}

test "lunch can be the first stop of the day, or the last" {
  expect stops_with_lunch(day_with([(:tuba, at(14))])).map(stop => stop.place) == [:cafe, :theater]
  expect stops_with_lunch(day_with([(:cake, at(9))])).map(stop => stop.place) == [:bakery, :cafe]
}

test "lunch can end just as the café closes" {
  errands: List<(Flashback, Time)> = [(:permit, at(12)), (:magnet, at(14, minute: 30))]
  expect lunch_time(day_with(errands)) == "16:00"

  // This leaves no gap before the mayor's poems, which are at the café until 18:30.
  expect lunch_time(day_with(errands + [(:gossip, at(16))])) == "18:30"
}

test "borrowing the aunt's parasol isn't lunch with her" {
  expect lunch_time(day_with([(:parasol, at(11))])) == "12:30"
  expect lunch_time(day_with([(:engine_lore, at(11))])) == "none"
}

test "the last coin can go on lunch, but there's no fifteenth" {
  errands: List<(Flashback, Time)> = [(:fireworks, at(9)), (:gossip, at(15)), (:tuba, at(18))]
  thirteen = day_with(errands + [(:rope, at(10))])
  expect lunch_time(thirteen) == "12:00" and coins_spent_with_lunch(thirteen) == 14
  fourteen = day_with(errands + [(:magnet, at(10))])
  expect lunch_time(fourteen) == "none" and coins_spent_with_lunch(fourteen) == 14
}

test "lunch can come before a ban from the café, but not after it" {
  expect lunch_time(day_with([(:compass, at(12, minute: 30))])) == "12:00"
  expect lunch_time(day_with([(:compass, at(12, minute: 15))])) == "none"
}

test "the guest is whoever joined last by the clock, and not whoever was remembered last" {
  day = day_with([(:parasol, at(12)), (:planks, at(9)), (:ice, at(17))])
  expect stops_with_lunch(day).map(stop => stop.activity)
    == [:errand(:planks), :errand(:parasol), :lunch(:grandpa), :errand(:ice)]
}

// A plain model of lunch's rules. It tries each time by living through the whole day with lunch in.
fn plain_route(memories: [Memory]) -> List<Stop> {
  errands = plain_stops(memories)
  if errands.is_empty() or errands.any(stop => stop.activity == :errand(:engine_lore)) {
    return errands
  }

  for start in at(12)..=at(18, minute: 30) by 15 {
    var guest: Thing? = none
    for stop in errands.filter(stop => stop.start < start) {
      if stop.activity == :errand(:planks) { guest = :goat }
      if stop.activity == :errand(:ice) { guest = :penguin }
      if stop.activity == :errand(:parasol) { guest = :grandpa }
    }

    lunch = Stop { activity: :lunch(guest), place: :cafe, start, end: start + 30 }
    route = (errands + [lunch]).sorted_by(stop => stop.start)
    if can_be_lived(route, []) { return route }
  }

  errands
}

fn expect_plain_lunch(day: Day) {
  route = plain_route(day.memories)
  expect stops_with_lunch(day) == route

  var place = Place.yard, walking = 0, coins = 0
  for stop in route {
    walking += plain_walk(place, stop.place)
    place = stop.place
    if stop.activity is :errand(flashback) { coins += flashback.cost }
    if stop.activity is :lunch(_) { coins += 1 }
  }

  expect minutes_walked(stops_with_lunch(day)) == walking + plain_walk(place, :yard)
  expect coins_spent_with_lunch(day) == coins
}

test "the model agrees about lunch on generated days" (picks: List<(Flashback, u8)>) {
  var day = Day()
  expect_plain_lunch(day)
  for (flashback, pick) in picks[..min(picks.size, 24)] {
    offered = day.starts(flashback)
    if offered.is_empty() { continue }
    day.remember(Memory { flashback, start: offered[Int(pick) % offered.size] })
    expect_plain_lunch(day)
  }
}

test "the model agrees about lunch on every old link" {
  expect_plain_lunch(each(old_links()).save().replay().day)
}

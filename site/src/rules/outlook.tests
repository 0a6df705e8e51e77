import ./helpers { first_crossing, fixed, save_after, saves_along }
import ./published { old_links }

fn could_remember(trip: Trip) -> List<List<Flashback>> {
  outlook(trip).map(it => it.could_remember)
}

test "a trouble won't offer the thing that it will itself show to be missing" {
  start = save_after(1, []).replay()
  expect outlook(start).map(it => it.trouble) == [:engine, :camel, :border]
  expect outlook(start).all(it => it.with_us.is_empty())
  expect could_remember(start) == [
    [:magnet, :rope, :fireworks, :engine_lore],
    [:melons, :camel_talk, :costumes, :tuba],
    [:cake, :costumes, :gossip],
  ]
}

test "nor will it offer what a trouble on the way will show to be missing" {
  expect could_remember(save_after(2, []).replay())
    == [[:magnet, :camel_talk], [:planks, :permit], [:rope, :baguette]]
}

test "a lack that only comes later takes nothing from an earlier trouble" {
  expect could_remember(Trip([:camel, :sphinx, :dune]))
    == [[:shovel, :engine_lore, :atlas, :gossip], [:planks, :compass, :permit]]
}

test "a thing is with us under each trouble that it suits, and is good for only one" {
  prospects = outlook(save_after(1, first_crossing[..5]).replay())
  expect prospects.map(it => it.with_us) == [[:planks, :rope], [:gossip], [:magnet, :rope, :gossip]]
  expect Thing.all.filter(thing => is_wanted_twice(prospects, thing)) == [:rope, :gossip]
  expect prospects.all(it => it.could_remember.is_empty())
}

test "the outlook starts after the trouble at hand, and ends with the road" {
  var played = Trip([:camel, :wheel])
  expect outlook(played).map(it => it.trouble) == [:wheel]
  expect played.answer(fixed(:tuba, 14))
  expect outlook(played).map(it => it.trouble) == [:wheel]
  played.drive_on()
  expect outlook(played).is_empty()
}

// Tries every way of getting to the troubles that were listed by free uses alone.
fn expect_to_come_true(take played: Trip, listed: [Prospect], used: [Thing]) {
  promised = listed.first() else return
  if played.phase is :facing(trouble) {
    for thing in played.at_hand(trouble) {
      var next = copy played
      expect next.answer(:unpack(thing))
      expect_to_come_true(next, listed, used + [thing])
    }

    return
  }

  played.drive_on()
  expect played.phase == :facing(promised.trouble)
  expect played.day.offers(promised.trouble) == promised.could_remember
  expect played.at_hand(promised.trouble) == promised.with_us.filter(thing => not used.has(thing))
  expect_to_come_true(played, listed[1..], used)
}

test "the outlook comes true, from every panel of every published trip" {
  for save in saves_along(each(old_links()).save()) {
    panel = save.replay()
    if panel.is_over() { continue }
    expect_to_come_true(panel, outlook(panel), [])
  }
}

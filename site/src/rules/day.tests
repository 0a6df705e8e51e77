import ./helpers { day_with }
import ./town { at }

test "a flashback is offered on either side of a fixed one, with time for the walk" {
  day = day_with([(:planks, at(10))])
  before = [at(8, minute: 30), at(8, minute: 45), at(9)]
  after = [at(11, minute: 15), at(11, minute: 30), at(11, minute: 45), at(12), at(12, minute: 15)]
  expect day.starts(:fireworks).map(start => Int(start)) == before[..] + after
}

test "a flashback that has no gap isn't offered" {
  // The permit takes two hours, and the town hall is only open from 10:00 to 14:00.
  expect day_with([(:planks, at(10, minute: 45))]).objection(:permit) == :no_time
  expect day_with([(:planks, at(10, minute: 30))]).starts(:permit) == [at(12)]
}

test "favors need their time too" {
  // The poetry reading lasts until 18:30, and the play starts at 18:00.
  expect day_with([(:permit, at(10))]).objection(:costumes) == :no_time
  expect day_with([(:engine_lore, at(11))]).objection(:costumes) is none
}

test "the last coin can be spent, and no more" {
  day = day_with([(:fireworks, at(9)), (:gossip, at(15)), (:magnet, at(13))])
  expect day.coins_left() == 3 and day.objection(:tuba) is none
  poorer =
    day_with([(:fireworks, at(9)), (:gossip, at(15)), (:magnet, at(13)), (:baguette, at(11))])
  expect poorer.coins_left() == 2 and poorer.objection(:tuba) == :too_costly
}

test "a tagalong takes room, and knowledge doesn't" {
  day = day_with([(:planks, at(9)), (:rope, at(11)), (:parasol, at(13))])
  expect day.room_left() == 2 and day.objection(:tuba) is none
  expect day.objection(:ice) == :too_bulky
  full = day_with([(:planks, at(9)), (:rope, at(11)), (:parasol, at(13)), (:tuba, at(18))])
  expect full.room_left() == 0 and full.objection(:gossip) is none
}

test "what the story has shown to be missing can't be remembered" {
  var day = Day()
  day.show_lacks([:shovel, :goat])
  expect day.objection(:shovel) == :shown_missing(:shovel)
  expect day.objection(:planks) == :shown_missing(:goat)
}

test "a flashback's own lack binds the story in both directions" {
  expect day_with([(:magnet, at(9))]).objection(:compass) == :shown_missing(:compass)
  expect day_with([(:compass, at(12))]).objection(:magnet) == :shown_packed(:compass)
}

test "the story never shows a lack of something that's packed" {
  var day = day_with([(:planks, at(9))])
  day.show_lacks([:goat])
  expect day.lacks.is_empty() and day.objection(:planks) == :already_packed
}

test "a ban shuts out later visits, whichever is remembered first" {
  expect day_with([(:rope, at(9))]).objection(:fireworks) == :banned
  expect day_with([(:rope, at(9, minute: 15))]).starts(:fireworks) == [at(8, minute: 30)]
  expect day_with([(:fireworks, at(12))]).objection(:rope) == :banned
}

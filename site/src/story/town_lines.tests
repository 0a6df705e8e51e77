import ../rules/helpers { day_with, first_crossing }
import ../rules/town { at }

fn excuse_for(flashback: Flashback, day: Day) -> Text? {
  excuse(try day.objection(flashback), flashback, day)
}

test "the small print gives each kind of complication" {
  expect small_print(:parasol) == "A grandpa comes too, which accounts for 2 crates."
  expect small_print(:permit) == "We owe a favor at the café, 17:30–18:30."
  expect small_print(:atlas) == "It leaves us with no planks, for good."
  expect small_print(:gossip) == "We're banned from Aunt Zuzu's afterward."
  expect small_print(:cake) == "The bees will catch up with us on the road."
}

test "an excuse names what's in the way" {
  day = day_with([
    (:fireworks, at(9)), (:planks, at(11)), (:magnet, at(12)), (:gossip, at(15)),
    (:rope, at(10)),
  ])
  expect excuse_for(:tuba, day) == "It costs 3 coins, and we have 1."
  expect excuse_for(:parasol, day) == "It fills 3 crates, and we have room for 2."
  expect excuse_for(:atlas, day) == "It would leave us with no planks, and we packed that."
  expect excuse_for(:ice, day) == "The story has shown that we have no ice."
  expect excuse_for(:shovel, day) == "No gap is long enough while the town hall is open."
  expect excuse_for(:melons, day) == "There's no time for both it and its favor at 15:00."
}

// `cross` finds its buttons by these functions, so it wouldn't notice if their words changed.
test "the first crossing's flashbacks and things have the names that a player knows" {
  var titles = List<Text>(), nouns = List<Text>()
  for answer in first_crossing {
    if answer is :remember(memory) { titles.push("{title(:errand(memory.flashback))}") }
    if answer is :unpack(thing) { nouns.push(noun(thing)) }
  }

  expect titles == [
    "Borrowed some planks", "Haggled for a giant magnet", "Caught up on the gossip",
    "Bought a good long rope", "Borrowed a parasol", "Studied conversational Camel",
  ]
  expect nouns == ["goat", "planks", "gossip", "giant magnet", "parasol", "grandpa"]
}

// The words of the flashbacks.
import ../rules/day { Day, Objection }
import ../rules/flashbacks { Favor, Flashback }
import ../rules/memory { Activity }
import ../rules/town { Place, clock }
import ./road_lines { noun }

pub table title(activity: Activity) -> Literal {
  :errand(:planks)      => "Borrowed some planks"
  :errand(:magnet)      => "Haggled for a giant magnet"
  :errand(:shovel)      => "Borrowed the golden shovel"
  :errand(:rope)        => "Bought a good long rope"
  :errand(:melons)      => "Got a deal on melons"
  :errand(:compass)     => "Won a compass at dominoes"
  :errand(:cake)        => "Ordered a honey cake"
  :errand(:baguette)    => "Bought last year's baguette"
  :errand(:permit)      => "Queued for a permit"
  :errand(:fireworks)   => "Bought fireworks"
  :errand(:engine_lore) => "Had lunch with the mechanic's aunt"
  :errand(:parasol)     => "Borrowed a parasol"
  :errand(:camel_talk)  => "Studied conversational Camel"
  :errand(:atlas)       => "Took out the big atlas"
  :errand(:costumes)    => "Rented admirals' costumes"
  :errand(:tuba)        => "Took up the tuba"
  :errand(:gossip)      => "Caught up on the gossip"
  :errand(:ice)         => "Bought a block of ice"
  :favor(:serenade)     => "Serenaded the librarian"
  :favor(:recital)      => "Sat through Zuzu's recital"
  :favor(:poetry)       => "Heard the mayor's poems"
  :favor(:play)         => "Played a hedge on stage"
  :lunch(_)             => "Stopped for lunch"
}

pub table narration(activity: Activity) -> Literal {
  :errand(:planks)      => "The scrap dealer lent us two planks. He seemed oddly keen."
  :errand(:magnet)      => "We haggled for an hour over a magnet that nobody needed."
  :errand(:shovel)      => "The mayor's ceremonial shovel was just leaning there, in a locked case."
  :errand(:rope)        => "Marge found the very rope she wanted, and gave it a good tug."
  :errand(:melons)      => "The grocer let his melons go for one coin. He was in love."
  :errand(:compass)     => "Pip had never played dominoes before, and won nineteen games running."
  :errand(:cake)        => "We ordered a seven-tier honey cake, for no occasion at all."
  :errand(:baguette)    => "We asked for the hardest thing in the bakery."
  :errand(:permit)      => "We queued at nine windows. The mayor was behind all of them."
  :errand(:fireworks)   => "The grocer keeps fireworks under the leeks. We asked to try one."
  :errand(:engine_lore) => "Aunt Zuzu taught the mechanic all he knows. Over lunch, she taught us the rest."
  :errand(:parasol)     => "Aunt Zuzu lent us her parasol, complete with deck chair."
  :errand(:camel_talk)  => "Otto worked through Camel for Travelers, out loud."
  :errand(:atlas)       => "We pulled the biggest atlas from the bottom of the pile."
  :errand(:costumes)    => "We felt a sudden need to dress as admirals."
  :errand(:tuba)        => "Otto had his first tuba lesson, with the windows open."
  :errand(:gossip)      => "We bought coffee for the whole café, and heard everything."
  :errand(:ice)         => "We bought the block at the very back of the café's freezer."
  :favor(:serenade)     => "We sang the grocer's love song under the library window, in whispers."
  :favor(:recital)      => "Aunt Zuzu performed an entire opera on six car horns."
  :favor(:poetry)       => "The mayor read from his Odes to Parking."
  :favor(:play)         => "We went on in the second act, as a hedge."
  :lunch(_)             => "We stopped for lunch. One coin, one sandwich, three bites."
}

// What's said by whoever the crew has come to see.
pub table remark(activity: Activity) -> Literal? {
  :errand(:planks)      => "And whatever's on them."
  :errand(:magnet)      => "Mind your fillings."
  :errand(:shovel)      => "Has anyone seen my…"
  :errand(:rope)        => "Not THAT one!"
  :errand(:melons)      => "Can any of you sing?"
  :errand(:compass)     => "Empty your sleeves."
  :errand(:cake)        => "Don't ask whose honey."
  :errand(:baguette)    => "That's our doorstop."
  :errand(:permit)      => "Do you care for verse?"
  :errand(:fireworks)   => "Point it UP!"
  :errand(:engine_lore) => "Eat. Then gearboxes."
  :errand(:parasol)     => "Lift with your knees."
  :errand(:camel_talk)  => "Shh!"
  :errand(:atlas)       => "That's load-bearing!"
  :errand(:costumes)    => "Such wooden faces!"
  :errand(:tuba)        => "Louder, darling!"
  :errand(:gossip)      => "I never said this, but…"
  :errand(:ice)         => "Sold as seen."
  :favor(:serenade)     => "Tell him maybe."
  :favor(:recital)      => "Encore? If you insist."
  :favor(:poetry)       => "Canto forty."
  :favor(:play)         => "Rustle! RUSTLE!"
  :lunch(_)             => none
}

// A twist tells of a lack with "no" and the thing's name, which is what continuity.tests reads.
pub table twist(activity: Activity) -> Literal {
  :errand(:planks)       => "A goat was standing on them. She still is."
  :errand(:magnet)       => "It bent every needle in town, so we left with no compass."
  :errand(:shovel)       => "The mayor went to look for his bicycle."
  :errand(:rope)         => "It had been holding up the market. We were asked not to come back."
  :errand(:melons)       => "In return, we had to serenade the librarian for him."
  :errand(:compass)      => "The café has banned us, and dominoes."
  :errand(:cake)         => "The bees watched us go, and took down our number."
  :errand(:baguette)     => "Pip turned around with it and leveled every cake in the shop. No cake for us."
  :errand(:permit)       => "The last stamp depended on our coming to his poetry reading."
  :errand(:fireworks)    => "It hit the icehouse. We left town with no ice."
  :errand(:engine_lore)  => "With our mouths full, we agreed to come to her recital."
  :errand(:parasol)      => "Her grandpa was asleep in the deck chair. Nobody liked to wake him."
  :errand(:camel_talk)   => "The verbs are mostly spitting. The library threw us out."
  :errand(:atlas)        => "Propping up the ceiling took all the timber in town, which left no planks for us."
  :errand(:costumes)     => "The deposit was an appearance in that night's play."
  :errand(:tuba)         => "The library next door sent over a lifetime ban."
  :errand(:gossip)       => "The best part was about Aunt Zuzu, who heard. Her door is closed to us."
  :errand(:ice)          => "It had a sitting tenant."
  :favor(:serenade)      => "That paid for the melons."
  :favor(:recital)       => "There's no such thing as a cheap lunch."
  :favor(:poetry)        => "We got our last stamp."
  :favor(:play)          => "The critics found us dense but well rooted."
  :lunch(some(:goat))    => "The goat had the menu."
  :lunch(some(:penguin)) => "Somebody asked the penguin for the bill."
  :lunch(some(:grandpa)) => "Grandpa woke up for the pickle."
  :lunch(_)              => "Nobody mentioned the desert."
}

// The place's name in the middle of a sentence.
pub fn the(place: Place) -> Text {
  if place == :aunts { "{place.label}" } else { "the {place.label.lower_ascii()}" }
}

// What the complication does, in the terms of the rules.
pub fn small_print(flashback: Flashback) -> Text {
  match flashback.complication {
    :tagalong(thing) =>
      "A {noun(thing)} comes too, which accounts for {thing.bulk.with_noun("crate", "crates")}."
    :favor(favor) => {
      hours = "{clock(favor.start)}–{clock(favor.start + favor.minutes)}"
      "We owe a favor at {the(favor.place)}, {hours}."
    }
    :lack(thing) => "It leaves us with no {noun(thing)}, for good."
    :ban(place) => "We're banned from {the(place)} afterward."
    :pursuer(pursuer) => "The {pursuer.name} will catch up with us on the road."
  }
}

pub fn excuse(objection: Objection, flashback: Flashback, day: Day) -> Text {
  match objection {
    :already_packed => "We did, and that trick is used up."
    :shown_missing(thing) => "The story has shown that we have no {noun(thing)}."
    :shown_packed(thing) => "It would leave us with no {noun(thing)}, and we packed that."
    :too_costly =>
      "It costs {flashback.cost.with_noun("coin", "coins")}, and we have {day.coins_left()}."
    :too_bulky => "It fills {flashback.bulk().with_noun("crate", "crates")}, and we have room for {day.room_left()}."
    :banned => "Wherever it fits, we'd end up somewhere after being banned from it."
    :no_time if flashback.complication is :favor(favor) =>
      "There's no time for both it and its favor at {clock(favor.start)}."
    :no_time => "No gap is long enough while {the(flashback.place)} is open."
  }
}

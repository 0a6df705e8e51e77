// What can stop the truck, and what gets it going again.
import ./flashbacks { Pursuer }
import ./things { Thing }

// Some troubles have an `obvious` thing to reach for. If it isn't packed by the time the trouble
// comes, the story shows that it's missing.
pub table Trouble | label: Str           | obvious: Thing? = none {
  soft_sand       | "Soft sand"          | :shovel
  border          | "The border post"    | :permit
  radiator        | "A boiling radiator" | :ice
  gorge           | "The gorge"          | :planks
  camel           | "A seated camel"
  bandit          | "A bandit"
  sandstorm       | "A sandstorm"        | :compass
  signpost        | "The signpost"       | :atlas
  engine          | "A dead engine"
  wheel           | "A lost wheel"
  wedding         | "A wedding"
  sphinx          | "The sphinx"
  dune            | "A wandering dune"   | :shovel
  hermit          | "A sunburnt hermit"
  boulder         | "A boulder"          | :fireworks
  film            | "A film shoot"
  bees            | "The bees"
  mayor           | "The mayor"
}

pub table caused_by(pursuer: Pursuer) -> Trouble {
  :bees  => :bees
  :mayor => :mayor
}

pub fn Trouble.yields_to(self, thing: Thing) -> Bool { remedy(self, thing) is not none }

pub fn Trouble.remedies(self) -> List<Thing> {
  claim every thing: Thing { result.has(thing) == @yields_to(thing) }

  Thing.all.filter(thing => @yields_to(thing))
}

// How a thing gets the truck past a trouble, if it does.
pub table remedy(trouble: Trouble, thing: Thing) -> Literal? {
  :soft_sand | :shovel      => "We dug ourselves out, ceremonially."
  :soft_sand | :planks      => "One plank under each wheel, and out we rolled."
  :soft_sand | :baguette    => "We jacked up the truck on the baguette. Not a crumb gave way."
  :soft_sand | :camel_talk  => "Otto called for a tow. Eleven camels came."
  :soft_sand | :goat        => "The goat took a dislike to the tailgate, and butted us free."

  :border    | :permit      => "He read all nine stamps, and wept a little."
  :border    | :costumes    => "Three admirals don't need papers. He saluted."
  :border    | :gossip      => "We asked how his secret tango lessons were going. Up went the pole."
  :border    | :cake        => "He inspected the top tier thoroughly, with a fork."
  :border    | :penguin     => "He took the penguin for an ambassador."

  :radiator  | :ice         => "One corner of the block, and the engine sighed with relief."
  :radiator  | :melons      => "It turns out that the truck runs happily on melon juice."
  :radiator  | :engine_lore => "Crack an egg in it, Aunt Zuzu had said. It worked."
  :radiator  | :parasol     => "Pip sat on the hood and shaded it like a duchess."

  :gorge     | :planks      => "They were long enough, with an inch to spare."
  :gorge     | :rope        => "Marge drove across the tightrope. Nobody breathed."
  :gorge     | :fireworks   => "We tied six rockets to the bumper and shut our eyes."
  :gorge     | :atlas       => "Page 214 showed a bridge, just behind that rock."

  :camel     | :camel_talk  => "Otto said please. Nobody had ever tried that."
  :camel     | :melons      => "We bowled a melon east. The camel followed it."
  :camel     | :tuba        => "One low B flat. The camel blushed and left."
  :camel     | :costumes    => "Even a camel stands up for an admiral."
  :camel     | :goat        => "The goat stared. The camel blinked first."

  :bandit    | :rope        => "Pip asked him to hold one end, and ran in circles."
  :bandit    | :baguette    => "Marge fenced him with the baguette. His sword lost."
  :bandit    | :magnet      => "His sword came to us, followed by his belt buckle."
  :bandit    | :gossip      => "“Does your mother know you're out here, Clive?”"
  :bandit    | :grandpa     => "Grandpa woke up, and asked where his homework was."

  :sandstorm | :compass     => "We couldn't see the hood, but we could see the needle."
  :sandstorm | :tuba        => "Otto honked, and Marge steered by the echo."
  :sandstorm | :rope        => "We flew Pip above it like a kite, to shout directions."
  :sandstorm | :parasol     => "We opened it, and sailed through at ninety."

  :signpost  | :atlas       => "The desert was a blank page, but we found our place on it."
  :signpost  | :compass     => "The needle knew. It was a little smug about it."
  :signpost  | :magnet      => "We hung it from the mirror, and the whole truck swung north."
  :signpost  | :camel_talk  => "We asked a passing camel. Second dune on the left."
  :signpost  | :penguin     => "A penguin always faces the sea."

  :engine    | :engine_lore => "Two taps and a compliment, just as Aunt Zuzu showed us."
  :engine    | :rope        => "A yard of rope makes a passable fan belt."
  :engine    | :fireworks   => "One small rocket up the exhaust. It woke up."
  :engine    | :magnet      => "The magnet drew out the problem, which was a fork."
  :engine    | :grandpa     => "Grandpa kicked it in his sleep, in exactly the right spot."

  :wheel     | :magnet      => "The wheel came straight back, with all of its nuts."
  :wheel     | :engine_lore => "Aunt Zuzu says that three are plenty, if everyone leans."
  :wheel     | :planks      => "Three wheels and a ski. It corners better now."
  :wheel     | :baguette    => "Marge threw the baguette. It brought the wheel down at eighty yards."

  :wedding   | :cake        => "We gave them three tiers. They're naming a child after the truck."
  :wedding   | :tuba        => "Otto struck up a conga, and led it off the road."
  :wedding   | :fireworks   => "Everyone looked up. We drove by underneath."
  :wedding   | :ice         => "Pip carved them a swan. They loved their duck."
  :wedding   | :grandpa     => "Grandpa began a speech. The road cleared in minutes."

  :sphinx    | :gossip      => "“The baker and the MAYOR?” She let us by, stunned."
  :sphinx    | :atlas       => "Nobody had told her about Portugal."
  :sphinx    | :engine_lore => "We explained carburetors until she begged us to go."
  :sphinx    | :shovel      => "We dug out her back paws. She'd had no idea."
  :sphinx    | :penguin     => "“What,” she whispered, “is THAT?”"

  :dune      | :shovel      => "We moved it six feet to the left."
  :dune      | :permit      => "The permit gave us right of way. The dune withdrew."
  :dune      | :planks      => "We built a ramp, and briefly became an aircraft."
  :dune      | :compass     => "North, east, south. We met the road on the other side."

  :hermit    | :parasol     => "Five minutes of shade, and he forgave the world."
  :hermit    | :ice         => "We sat him on the ice. He hissed, and was at peace."
  :hermit    | :melons      => "Half a melon makes a cool, if sticky, hat."
  :hermit    | :cake        => "It was his birthday. That was all that he'd wanted."

  :boulder   | :fireworks   => "It's gravel now, and it went out in green and gold."
  :boulder   | :baguette    => "Give Marge a stale enough baguette, and she will move the world."
  :boulder   | :shovel      => "We dug a hole beside it, and it took the hint."
  :boulder   | :rope        => "We lassoed it and reversed. It came quietly."

  :film      | :costumes    => "She needed three admirals. We're in scene twelve."
  :film      | :permit      => "We had a permit. She, it emerged, did not."
  :film      | :parasol     => "We tiptoed the truck through the shot, behind the parasol."
  :film      | :camel_talk  => "Otto talked her star out of his trailer. She waved us on."
  :film      | :goat        => "The goat ate the script. Everyone went home."

  :bees      | :melons      => "We left them a melon, and they called it even."
  :bees      | :costumes    => "They were looking for three truckers, and not three admirals."
  :bees      | :ice         => "They felt the chill, assumed that it was winter, and went to bed."
  :bees      | :tuba        => "They've moved into the tuba. It has a richer tone now."

  :mayor     | :permit      => "Clause nine covers shovels. He had signed it himself."
  :mayor     | :cake        => "We let him cut the cake. He declared it open, and went home happy."
  :mayor     | :gossip      => "We sent our regards to the baker. He said to keep the shovel."
  :mayor     | :atlas       => "We showed him that he was forty miles past being mayor."
  else                      => none
}

// What the crew might have done yesterday, what each thing took, and what went wrong with it.
import ./things { Thing }
import ./town { Place, at }

// A favor is owed at a set time, and takes its share of the day as an errand does.
pub table Favor | place: Place | start: Int         | minutes: Int {
  serenade      | :library     | at(15)             | 45
  recital       | :theater     | at(16, minute: 30) | 60
  poetry        | :cafe        | at(17, minute: 30) | 60
  play          | :theater     | at(18)             | 60
}

pub type Complication =
  // Something else comes too, and needs room on the truck.
  | tagalong(Thing)
  // The crew has to be somewhere later that day.
  | favor(Favor)
  // The flashback shows that the crew left town without something.
  | lack(Thing)
  // The crew can't go to a place for the rest of the day.
  | ban(Place)
  // Somebody follows the truck, and becomes one more trouble on the road.
  | pursuer(Pursuer)

pub type Pursuer = bees | mayor

pub table Flashback | thing: Thing | place: Place | minutes: Int | cost: Int
    | complication: Complication {
  planks      | :planks      | :scrapyard | 60  | 0 | :tagalong(:goat)
  magnet      | :magnet      | :scrapyard | 60  | 3 | :lack(:compass)
  shovel      | :shovel      | :town_hall | 45  | 0 | :pursuer(:mayor)
  rope        | :rope        | :market    | 45  | 2 | :ban(:market)
  melons      | :melons      | :market    | 60  | 1 | :favor(:serenade)
  compass     | :compass     | :cafe      | 90  | 2 | :ban(:cafe)
  cake        | :cake        | :bakery    | 60  | 3 | :pursuer(:bees)
  baguette    | :baguette    | :bakery    | 45  | 1 | :lack(:cake)
  permit      | :permit      | :town_hall | 120 | 2 | :favor(:poetry)
  fireworks   | :fireworks   | :market    | 45  | 4 | :lack(:ice)
  engine_lore | :engine_lore | :aunts     | 105 | 1 | :favor(:recital)
  parasol     | :parasol     | :aunts     | 45  | 0 | :tagalong(:grandpa)
  camel_talk  | :camel_talk  | :library   | 120 | 1 | :ban(:library)
  atlas       | :atlas       | :library   | 60  | 2 | :lack(:planks)
  costumes    | :costumes    | :theater   | 60  | 2 | :favor(:play)
  tuba        | :tuba        | :theater   | 75  | 3 | :ban(:library)
  gossip      | :gossip      | :cafe      | 90  | 4 | :ban(:aunts)
  ice         | :ice         | :cafe      | 45  | 3 | :tagalong(:penguin)
}

pub fn Flashback.brings(self, thing: Thing) -> Bool {
  thing == @thing or @complication == :tagalong(thing)
}

// What it puts on the truck.
pub fn Flashback.load(self) -> List<Thing> {
  claim every thing: Thing { result.has(thing) == @brings(thing) }

  if @complication is :tagalong(other) { [@thing, other] } else { [@thing] }
}

pub fn Flashback.bulk(self) -> Int {
  claim result >= 0 and result == @load().sum(thing => thing.bulk)

  @thing.bulk + (if @complication is :tagalong(other) { other.bulk } else { 0 })
}

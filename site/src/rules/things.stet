// Everything that the crew can turn out to have brought.

// `bulk` is how many crates of the truck's space it takes. What the crew knows takes none.
pub table Thing | label: Str        | bulk: Int {
  planks        | "Planks"          | 2
  magnet        | "Giant magnet"    | 2
  shovel        | "Shovel"          | 1
  rope          | "Rope"            | 1
  melons        | "Melons"          | 2
  compass       | "Compass"         | 1
  cake          | "Cake"            | 2
  baguette      | "Stale baguette"  | 1
  permit        | "Permit"          | 0
  fireworks     | "Fireworks"       | 1
  engine_lore   | "Engine know-how" | 0
  parasol       | "Parasol"         | 1
  camel_talk    | "Camel lessons"   | 0
  atlas         | "Atlas"           | 1
  costumes      | "Costumes"        | 1
  tuba          | "Tuba"            | 2
  gossip        | "Gossip"          | 0
  ice           | "Ice"             | 2
  goat          | "Goat"            | 1
  grandpa       | "Grandpa"         | 2
  penguin       | "Penguin"         | 1
}

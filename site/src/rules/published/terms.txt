day: 8:00 to 20:00, in steps of 15
limits: coins 14, crates 9, hard ways 2
place bakery: 8:00 to 12:00, walks 0 15 30 15 30 45 30 45 60
place town_hall: 10:00 to 14:00, walks 15 0 15 30 15 30 45 30 45
place library: 13:00 to 18:00, walks 30 15 0 45 30 15 60 45 30
place cafe: 12:00 to 19:00, walks 15 30 45 0 15 30 15 30 45
place market: 8:00 to 13:00, walks 30 15 30 15 0 15 30 15 30
place theater: 14:00 to 20:00, walks 45 30 15 30 15 0 45 30 15
place yard: 8:00 to 20:00, walks 30 45 60 15 30 45 0 15 30
place scrapyard: 9:00 to 16:00, walks 45 30 45 30 15 30 15 0 15
place aunts: 11:00 to 15:00, walks 60 45 30 45 30 15 30 15 0
thing planks: crates 2
thing magnet: crates 2
thing shovel: crates 1
thing rope: crates 1
thing melons: crates 2
thing compass: crates 1
thing cake: crates 2
thing baguette: crates 1
thing permit: crates 0
thing fireworks: crates 1
thing engine_lore: crates 0
thing parasol: crates 1
thing camel_talk: crates 0
thing atlas: crates 1
thing costumes: crates 1
thing tuba: crates 2
thing gossip: crates 0
thing ice: crates 2
thing goat: crates 1
thing grandpa: crates 2
thing penguin: crates 1
flashback planks: planks from scrapyard in 60 min, coins 0, tagalong goat
flashback magnet: magnet from scrapyard in 60 min, coins 3, lack compass
flashback shovel: shovel from town_hall in 45 min, coins 0, pursuer mayor
flashback rope: rope from market in 45 min, coins 2, ban market
flashback melons: melons from market in 60 min, coins 1, favor at library from 15:00 for 45 min
flashback compass: compass from cafe in 90 min, coins 2, ban cafe
flashback cake: cake from bakery in 60 min, coins 3, pursuer bees
flashback baguette: baguette from bakery in 45 min, coins 1, lack cake
flashback permit: permit from town_hall in 120 min, coins 2, favor at cafe from 17:30 for 60 min
flashback fireworks: fireworks from market in 45 min, coins 4, lack ice
flashback engine_lore: engine_lore from aunts in 105 min, coins 1, favor at theater from 16:30 for 60 min
flashback parasol: parasol from aunts in 45 min, coins 0, tagalong grandpa
flashback camel_talk: camel_talk from library in 120 min, coins 1, ban library
flashback atlas: atlas from library in 60 min, coins 2, lack planks
flashback costumes: costumes from theater in 60 min, coins 2, favor at theater from 18:00 for 60 min
flashback tuba: tuba from theater in 75 min, coins 3, ban library
flashback gossip: gossip from cafe in 90 min, coins 4, ban aunts
flashback ice: ice from cafe in 45 min, coins 3, tagalong penguin
trouble soft_sand: planks shovel baguette camel_talk goat, obvious shovel
trouble border: cake permit costumes gossip penguin, obvious permit
trouble radiator: melons engine_lore parasol ice, obvious ice
trouble gorge: planks rope fireworks atlas, obvious planks
trouble camel: melons camel_talk costumes tuba goat, obvious none
trouble bandit: magnet rope baguette gossip grandpa, obvious none
trouble sandstorm: rope compass parasol tuba, obvious compass
trouble signpost: magnet compass camel_talk atlas penguin, obvious atlas
trouble engine: magnet rope fireworks engine_lore grandpa, obvious none
trouble wheel: planks magnet baguette engine_lore, obvious none
trouble wedding: cake fireworks tuba ice grandpa, obvious none
trouble sphinx: shovel engine_lore atlas gossip penguin, obvious none
trouble dune: planks shovel compass permit, obvious shovel
trouble hermit: melons cake parasol ice, obvious none
trouble boulder: shovel rope baguette fireworks, obvious fireworks
trouble film: permit parasol camel_talk costumes goat, obvious none
trouble bees: melons costumes tuba ice, obvious none
trouble mayor: cake permit atlas gossip, obvious none

3 1-planks.540-magnet.600-goat-gossip.1050-rope.675-parasol.750-planks-gossip-magnet-parasol-camel_talk.825-grandpa
0 1-baguette.645-rope.540-costumes.1005-gossip.780-tuba.915-hard_way-rope-gossip-baguette-hard_way-give_up
3 2-rope.510-magnet.570-planks.630-rope-goat-ice.720-penguin-magnet-ice-gossip.765-planks-gossip
0 2-rope.555-camel_talk.825-planks.630-rope-tuba.1005-tuba-hard_way-hard_way-give_up
3 3-melons.510-rope.570-gossip.1050-parasol.825-gossip-rope-magnet.750-baguette.645-grandpa-magnet-melons-baguette
1 3-costumes.1005-parasol.765-shovel.630-camel_talk.840-cake.525-cake-grandpa-costumes-camel_talk-shovel-hard_way-rope.690-parasol-hard_way
3 4-rope.510-magnet.900-parasol.840-rope-magnet-tuba.1080-engine_lore.735-engine_lore-baguette.585-parasol-baguette-tuba
2 4-rope.675-camel_talk.930-parasol.795-fireworks.630-fireworks-tuba.1065-baguette.510-hard_way-rope-parasol-baguette-grandpa
3 5-parasol.660-grandpa-melons.510-magnet.795-fireworks.570-gossip.990-magnet-melons-rope.735-rope-fireworks-parasol
1 5-parasol.720-baguette.555-tuba.855-compass.1035-rope.645-hard_way-grandpa-parasol-compass-rope-tuba-hard_way
3 6-shovel.600-shovel-parasol.690-atlas.780-compass.1050-grandpa-gossip.960-baguette.510-baguette-compass-parasol-tuba.855-atlas
1 6-baguette.525-gossip.1005-ice.900-magnet.630-magnet-gossip-baguette-rope.735-rope-ice-hard_way-hard_way
3 7-planks.540-melons.615-fireworks.675-fireworks-gossip.1050-rope.720-magnet.780-magnet-gossip-goat-planks-melons
0 7-baguette.645-parasol.825-ice.1020-rope.735-gossip.930-parasol-penguin-rope-gossip-hard_way-hard_way-give_up
3 8-magnet.540-shovel.795-shovel-gossip.1050-gossip-ice.1005-ice-melons.615-melons-rope.675-penguin-magnet-rope
1 8-baguette.630-rope.510-camel_talk.810-gossip.1050-ice.720-ice-hard_way-tuba.945-rope-penguin-camel_talk-hard_way
3 9-ice.720-rope.510-compass.765-penguin-baguette.585-tuba.885-ice-baguette-costumes.960-costumes-rope-compass
0 9-hard_way-rope.675-compass.765-atlas.990-baguette.600-tuba.1065-hard_way-baguette-give_up
3 10-costumes.1020-parasol.660-rope.735-rope-baguette.510-baguette-parasol-gossip.795-compass.885-compass-grandpa-gossip
0 10-gossip.1020-cake.630-rope.525-rope-ice.765-hard_way-hard_way-ice-atlas.900-give_up
3 11-rope.510-tuba.1080-parasol.660-planks.570-planks-goat-engine_lore.705-parasol-gossip.855-gossip-rope-engine_lore
0 11-magnet.750-cake.570-camel_talk.870-planks.675-hard_way-planks-goat-hard_way-cake-give_up
3 12-cake.510-planks.615-tuba.840-tuba-planks-rope.690-cake-gossip.945-compass.1035-compass-gossip-rope-goat
1 12-costumes.870-baguette.615-ice.975-magnet.780-rope.525-ice-baguette-hard_way-penguin-hard_way-rope-costumes
3 13-rope.510-camel_talk.780-rope-ice.945-shovel.600-camel_talk-gossip.990-gossip-planks.675-penguin-planks-shovel-ice
0 13-rope.660-tuba.915-engine_lore.795-cake.510-shovel.600-hard_way-tuba-cake-rope-shovel-hard_way-give_up
3 14-magnet.540-costumes.1020-parasol.660-shovel.750-camel_talk.885-shovel-atlas.810-costumes-parasol-magnet-atlas-grandpa-camel_talk
0 14-fireworks.615-camel_talk.915-parasol.840-baguette.540-tuba.1050-hard_way-hard_way-parasol-magnet.720-give_up
3 15-planks.540-planks-melons.615-fireworks.675-magnet.795-rope.720-magnet-rope-camel_talk.945-melons-camel_talk-goat
0 15-compass.915-rope.705-cake.585-rope-compass-tuba.1050-parasol.825-grandpa-hard_way-tuba-parasol-hard_way-give_up
3 16-rope.510-gossip.1050-planks.570-planks-baguette.675-goat-rope-baguette-parasol.780-gossip-camel_talk.855-parasol
0 16-tuba.1020-hard_way-baguette.615-hard_way-rope.720-camel_talk.855-rope-baguette-give_up
3 17-melons.510-melons-parasol.825-grandpa-rope.735-compass.990-rope-compass-baguette.600-fireworks.675-parasol-baguette
0 17-costumes.975-parasol.810-melons.720-fireworks.675-fireworks-hard_way-baguette.585-hard_way-baguette-grandpa-parasol-give_up
3 18-cake.510-cake-planks.615-ice.1095-rope.690-gossip.750-goat-gossip-planks-rope-ice-camel_talk.885-camel_talk
0 18-ice.750-cake.600-compass.825-rope.690-tuba.945-rope-tuba-penguin-hard_way-hard_way-ice-give_up
3 19-magnet.540-parasol.855-gossip.945-magnet-rope.735-parasol-tuba.1065-baguette.645-rope-tuba-grandpa-baguette
0 19-compass.1050-parasol.675-cake.525-gossip.825-hard_way-ice.945-parasol-grandpa-hard_way-give_up
3 20-cake.510-planks.615-rope.690-ice.750-penguin-goat-cake-camel_talk.840-planks-gossip.1005-rope-gossip-ice
1 20-ice.810-planks.615-magnet.900-magnet-goat-penguin-baguette.525-planks-hard_way-hard_way-baguette-ice
3 21-rope.510-rope-tuba.840-magnet.570-costumes.915-costumes-tuba-parasol.660-engine_lore.705-magnet-parasol-engine_lore
2 21-rope.510-engine_lore.705-ice.870-magnet.585-parasol.660-penguin-hard_way-rope-ice-magnet-parasol-engine_lore
3 22-rope.510-planks.570-engine_lore.660-tuba.1080-magnet.780-magnet-planks-goat-tuba-rope-gossip.870-gossip
0 22-tuba.1080-planks.660-melons.510-melons-hard_way-hard_way-planks-goat-tuba-give_up
3 23-fireworks.510-fireworks-planks.570-magnet.630-engine_lore.795-magnet-planks-engine_lore-goat-rope.705-rope-tuba.915
0 23-tuba.870-rope.540-planks.645-magnet.720-hard_way-magnet-planks-hard_way-costumes.1005-rope-give_up
3 24-magnet.540-shovel.630-shovel-rope.690-gossip.1050-parasol.765-camel_talk.840-gossip-parasol-magnet-rope-grandpa-camel_talk
0 24-gossip.885-shovel.780-compass.990-fireworks.720-cake.630-compass-hard_way-hard_way-cake-give_up
3 25-melons.510-melons-camel_talk.945-gossip.720-rope.570-planks.630-ice.810-rope-planks-gossip-camel_talk-ice
0 25-ice.990-melons.630-magnet.705-penguin-baguette.510-hard_way-ice-magnet-baguette-hard_way-give_up
3 26-melons.510-shovel.600-rope.660-gossip.1050-gossip-rope-melons-parasol.735-magnet.795-shovel-parasol-magnet-grandpa
0 26-melons.630-shovel.795-rope.720-cake.525-cake-atlas.990-tuba.1080-melons-hard_way-hard_way-atlas-give_up
3 27-rope.510-baguette.585-camel_talk.780-rope-compass.1050-parasol.690-grandpa-gossip.945-parasol-gossip-baguette-compass
1 27-rope.705-camel_talk.900-tuba.1050-fireworks.585-compass.765-camel_talk-fireworks-baguette.510-hard_way-hard_way-rope-compass
3 28-magnet.540-magnet-costumes.840-costumes-camel_talk.915-camel_talk-fireworks.615-fireworks-parasol.780-rope.660-rope-parasol
0 28-magnet.750-camel_talk.900-cake.510-parasol.660-camel_talk-tuba.1035-tuba-grandpa-hard_way-parasol-hard_way-give_up
3 29-rope.510-shovel.600-tuba.1080-camel_talk.945-atlas.885-baguette.660-rope-shovel-baguette-ice.720-tuba-ice-atlas
0 29-gossip.720-shovel.615-ice.975-costumes.870-cake.525-shovel-hard_way-costumes-hard_way-give_up
3 30-planks.540-planks-goat-magnet.600-magnet-gossip.1050-camel_talk.780-ice.945-rope.675-rope-ice-camel_talk
1 30-planks.630-compass.765-camel_talk.945-camel_talk-fireworks.570-hard_way-planks-tuba.1080-fireworks-hard_way-melons.510-goat
3 31-melons.510-magnet.795-melons-baguette.600-rope.675-rope-baguette-ice.990-penguin-gossip.1035-gossip-magnet
1 31-ice.810-rope.525-costumes.1005-shovel.705-atlas.930-rope-cake.615-shovel-ice-costumes-penguin-hard_way-atlas-hard_way
3 32-planks.540-rope.615-goat-planks-camel_talk.780-tuba.915-parasol.690-camel_talk-rope-grandpa-parasol-tuba
0 32-magnet.840-rope.705-costumes.975-planks.570-costumes-hard_way-hard_way-magnet-rope-give_up
3 33-rope.510-shovel.600-parasol.690-magnet.750-gossip.1050-shovel-parasol-camel_talk.855-magnet-gossip-rope-grandpa-camel_talk
0 33-rope.735-gossip.840-hard_way-compass.1050-compass-ice.930-hard_way-baguette.585-gossip-rope-give_up
3 34-magnet.540-magnet-tuba.1080-melons.615-camel_talk.945-melons-tuba-gossip.765-rope.675-gossip-rope-camel_talk
0 34-gossip.735-magnet.585-costumes.975-melons.660-magnet-melons-hard_way-gossip-fireworks.510-hard_way-fireworks-give_up
3 35-rope.735-baguette.510-rope-compass.795-parasol.660-costumes.915-parasol-grandpa-fireworks.585-atlas.990-costumes-compass
0 35-rope.735-magnet.900-baguette.645-hard_way-hard_way-give_up
3 36-planks.540-magnet.600-planks-goat-ice.1095-penguin-magnet-ice-rope.675-camel_talk.780-rope-gossip.945
1 36-compass.915-compass-planks.810-planks-cake.585-hard_way-rope.720-tuba.1065-tuba-rope-goat-hard_way-cake
3 37-planks.540-rope.615-camel_talk.780-gossip.945-gossip-rope-tuba.1065-parasol.690-planks-camel_talk-parasol-grandpa
0 37-planks.645-baguette.510-camel_talk.795-gossip.1020-shovel.735-hard_way-ice.975-gossip-ice-shovel-camel_talk-hard_way-give_up
3 38-shovel.600-planks.675-shovel-gossip.765-gossip-ice.855-goat-ice-planks-penguin-rope.510-rope-camel_talk.945
0 38-shovel.630-planks.735-gossip.855-cake.540-gossip-cake-tuba.990-goat-hard_way-planks-hard_way-tuba-give_up
3 39-magnet.540-costumes.840-costumes-parasol.780-grandpa-shovel.630-rope.690-magnet-gossip.930-shovel-rope-gossip-parasol
0 39-magnet.555-camel_talk.795-costumes.1020-parasol.690-grandpa-hard_way-parasol-camel_talk-hard_way-give_up
3 40-shovel.600-planks.675-rope.510-gossip.1050-parasol.750-gossip-planks-parasol-goat-camel_talk.825-shovel-rope-grandpa
0 40-shovel.630-planks.540-hard_way-gossip.720-ice.930-costumes.1020-planks-ice-goat-penguin-shovel-hard_way-give_up

// Matters of walls. Most reward an open hand in a crowded town, and a closed one where there's
// room.
import ../rules/story { Choice, Story }

// Every game begins with this one, and each way of settling it leaves something behind.
pub const first_wall = Story {
  title: "The first wall",
  topic: :walls,
  party: :leopards,
  trouble: :offer,
  scene: "You have a gap between the Aurochs House and the Leopard House, and a heap of wet "
    + "bricks. The town is young, and there's land on all sides. Everyone has come to see how "
    + "you build.",
  recalled: "I had to raise our first wall beside the Leopards",
  open: Choice {
    label: "Build one wall, and share it with the Leopards",
    deed: "built one wall for both houses",
    needs: :crowded,
    well: "It saved a stride of ground, and the town thought it very wise.",
    badly: "With so much room to spare, people thought us too idle to build our own.",
    leaves: :shared_wall,
  },
  closed: Choice {
    label: "Build a thick wall that's all your own",
    deed: "built a thick wall that was all our own",
    needs: :roomy,
    well: "There was ground enough, and people said that we stood on our own feet.",
    badly: "It took up ground that others needed, and they never let us forget it.",
    leaves: :own_wall,
  },
  joined: Choice {
    label: "Take the Aurochs' dry bricks, and owe them",
    deed: "took the Aurochs' dry bricks and swore to pay",
    needs: :wet,
    well: "Ours would never have dried in that rain. We had a roof before anyone.",
    badly: "Ours dried in a day, and we had sworn an oath for nothing.",
    leaves: :brick_debt,
  },
}

pub const leaning_wall = Story {
  title: "The wall is leaning",
  topic: :walls,
  party: :aurochs,
  trouble: :need,
  scene: "The Aurochs have hung so many bulls' skulls on their side of the wall that it has "
    + "begun to bulge on yours. They wonder if you could spare a little floor to prop it.",
  recalled: "the Aurochs' wall began to lean on ours",
  open: Choice {
    label: "Give up the floor, and build a buttress",
    deed: "gave up the floor and built a buttress",
    needs: :crowded,
    well: "Twelve houses leaned on that wall, and all twelve knew whom to thank.",
    badly: "They could have propped it from outside. We were known as a soft touch.",
    leaves: :buttress,
  },
  closed: Choice {
    label: "Tell them to prop it from their own side",
    deed: "told them to prop it themselves",
    needs: :roomy,
    well: "They had room to, and people admired us for facing them down.",
    badly: "They had no room to. It fell, with three more, and we got the blame.",
  },
  joined: Choice {
    label: "Rebuild it together, brick for brick",
    deed: "rebuilt it with them, brick for brick",
    needs: :dry,
    well: "It set hard in the sun, and people came to see how straight it was.",
    badly: "It slumped in the rain, and each house told the town it was the other's fault.",
  },
}

pub const roof_path = Story {
  title: "Feet overhead",
  topic: :walls,
  party: :leopards,
  trouble: :quarrel,
  scene: "The Leopards and all their friends have made your roof their way to the river. They "
    + "tread in your lentils, and plaster falls in the porridge every time that they pass.",
  recalled: "the Leopards made a street of our roof",
  open: Choice {
    label: "Move the lentils, and put out a water jar",
    deed: "moved the lentils and put out a water jar",
    needs: :crowded,
    well: "It was the only way through, and soon ours was the best loved roof in town.",
    badly: "They could have gone round. They called us the Trodden House.",
  },
  closed: Choice {
    label: "Wall off a corner to dry your crops in",
    deed: "walled off the roof to dry our crops",
    needs: :roomy,
    well: "They went round by the open ground, and other houses copied our wall.",
    badly: "Forty people had to climb it with full jars, and cursed us daily.",
    leaves: :drying_wall,
  },
  joined: Choice {
    label: "Let each who crosses bring a lump of clay",
    deed: "asked a lump of clay from each who crossed",
    needs: :dry,
    well: "It baked into the finest roof in town, and everyone felt they had made it.",
    badly: "The wet clay grew so heavy that an elder came through it, feet first.",
  },
}

pub const smoke = Story {
  title: "Smoke in the wall",
  topic: :walls,
  party: :leopards,
  trouble: :need,
  scene: "A crack behind your oven lets smoke into the Leopards' sleeping place. They have asked "
    + "you, coughing, to move it. Your oven has stood on that spot since there was a house.",
  recalled: "our oven smoked the Leopards out of bed",
  open: Choice {
    label: "Break up the oven and move it",
    deed: "broke up the oven and moved it",
    needs: :crowded,
    well: "Everyone was breathing someone's smoke, and we were held up as an example.",
    badly: "They could have moved their beds. People said we had no respect for our dead.",
  },
  closed: Choice {
    label: "Say that the oven was there first",
    deed: "said that the oven was there first",
    needs: :roomy,
    well: "They built a new room on the far side, and the elders said we had kept faith.",
    badly: "They had nowhere else to sleep, and coughed at us in every meeting.",
  },
  joined: Choice {
    label: "Keep the oven, and sweep their roof forever",
    deed: "kept the oven and swore to sweep their roof",
    needs: :dry,
    well: "In all that dust it was a handsome offer, and the town said so.",
    badly: "The rain swept it for us, and everyone called it a cheat's bargain.",
    leaves: :leopard_roof,
  },
}

pub const newcomers = Story {
  title: "A house against yours",
  topic: :walls,
  party: :strangers,
  trouble: :need,
  scene: "A family from downriver has begun to lay bricks against your back wall, on the patch "
    + "where you throw your ashes. They smile a good deal and keep laying them.",
  recalled: "newcomers began to build against our back wall",
  open: Choice {
    label: "Go out and carry bricks for them",
    deed: "went out and carried bricks for them",
    needs: :crowded,
    well: "It was the last gap in town, and they spoke up for us ever after.",
    badly: "They had the whole plain to build on, and people laughed at us for a year.",
  },
  closed: Choice {
    label: "Go on throwing your ashes there",
    deed: "went on throwing our ashes there",
    needs: :roomy,
    well: "They found a better spot, and the town agreed that a house needs elbow room.",
    badly: "They had nowhere else, and the whole town watched their children turn gray.",
  },
  joined: Choice {
    label: "Let them build, in return for news and salt",
    deed: "let them build in return for salt",
    needs: :busy,
    well: "Their kin brought it by the sack, and everyone came to us for a pinch.",
    badly: "No salt ever came, and we had already promised it round the town.",
  },
}

pub const painter = Story {
  title: "The painter of cranes",
  topic: :walls,
  party: :strangers,
  trouble: :offer,
  scene: "A wanderer with red hands offers to raise a fine new wall inside your house, and cover "
    + "it with dancing cranes. She works slowly, and eats like two reapers.",
  recalled: "a wanderer offered to paint us a wall of cranes",
  open: Choice {
    label: "Feed her, and let anyone come to look",
    deed: "fed her and let anyone come to look",
    needs: :busy,
    well: "Travelers went out of their way to see it, and called us the Crane House.",
    badly: "Nobody came but the neighbors, who said that the cranes looked like geese.",
    leaves: :painted_wall,
  },
  closed: Choice {
    label: "Keep the walls white, as they've always been",
    deed: "kept the walls white",
    needs: :empty,
    well: "The town had turned against outside ways, and we were thought sound.",
    badly: "She painted the Leopards' instead, and every visitor walked past our ladder.",
  },
  joined: Choice {
    label: "Share her keep among all the neighbors",
    deed: "shared her keep among the neighbors",
    needs: :crowded,
    well: "Twenty houses got a crane apiece for a bowl of lentils, and thanked us.",
    badly: "There were too few houses to share it, and all of them resented us.",
  },
}

pub const hole_in_the_wall = Story {
  title: "The crawl hole",
  topic: :walls,
  party: :aurochs,
  trouble: :quarrel,
  scene: "The children have dug a hole through to the Aurochs House, and have been living in "
    + "both. The Aurochs say that your side dug first. Decent people use the roof.",
  recalled: "the children dug through to the Aurochs House",
  open: Choice {
    label: "Take the blame, and smooth the edges",
    deed: "took the blame and smoothed the edges",
    needs: :crowded,
    well: "When fire crossed the packed roofs, both houses got out through that hole.",
    badly: "People said that we lived like voles, and did impressions.",
  },
  closed: Choice {
    label: "Brick it up, and deny everything",
    deed: "bricked it up and denied everything",
    needs: :roomy,
    well: "A house should keep to itself, the elders said, and ours did.",
    badly: "In a town so tight, everyone had heard the digging, and knew that I lied.",
  },
  joined: Choice {
    label: "Have both houses mend it at one feast",
    deed: "had both houses mend it at one feast",
    needs: :wet,
    well: "There was so much to eat that it became a yearly custom, named after us.",
    badly: "There was so little to eat that it ended in a fight over a turnip.",
  },
}

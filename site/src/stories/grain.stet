// Matters of grain. Most reward an open hand in wet years, and a closed one in dry years.
import ../rules/story { Choice, Story }

pub const empty_basket = Story {
  title: "The empty basket",
  topic: :grain,
  party: :leopards,
  trouble: :need,
  scene: "The Leopard House has scraped its bins bare, with two moons to go until harvest. "
    + "Their eldest stands at your roof door with a basket, looking anywhere but at you.",
  recalled: "the Leopards came with an empty basket",
  open: Choice {
    label: "Fill the basket and ask nothing",
    deed: "filled it and asked nothing",
    needs: :wet,
    well: "The rains came, and the basket came back three times over.",
    badly: "The rains failed us both, and by midwinter we were boiling the sweepings.",
  },
  closed: Choice {
    label: "Say that you have none to spare",
    deed: "said we had none to spare",
    needs: :dry,
    well: "No rain came, and what we had kept was enough to eat and to sow.",
    badly: "It rained all spring, and what we had kept sprouted and stank in the bin.",
  },
  joined: Choice {
    label: "Lend it before witnesses",
    deed: "lent barley before witnesses",
    needs: :crowded,
    well: "Half the town was watching from the roofs, so it all came back, and more.",
    badly: "The witnesses moved off to build elsewhere, and the loan became a gift.",
  },
}

pub const heavy_harvest = Story {
  title: "More than the bins will hold",
  topic: :grain,
  party: :family,
  trouble: :offer,
  scene: "One lucky field has given more wheat than anyone can remember. It lies in a heap on "
    + "the roof, and your cousins sit round it all night, throwing things at sparrows.",
  recalled: "we had more wheat than bins",
  open: Choice {
    label: "Give a feast for every roof",
    deed: "gave a feast for every roof",
    needs: :wet,
    well: "There was plenty again next year, and every guest turned out to reap it for us.",
    badly: "They still talked of that feast in the three hungry years that followed it.",
  },
  closed: Choice {
    label: "Wall off a storeroom and seal it in",
    deed: "walled off a storeroom and sealed it in",
    needs: :dry,
    well: "It kept sweet and hard, and we opened it when the fields were dust.",
    badly: "Damp crept up through the floor, and that first heap turned green.",
    leaves: :storeroom,
  },
  joined: Choice {
    label: "Lodge it with the neighbors, for a share",
    deed: "lodged it with the neighbors for a share",
    needs: :crowded,
    well: "With so many eyes about, nobody dared to skim a handful.",
    badly: "Their bins stood far from anyone's sight. They blamed very large mice.",
  },
}

pub const low_field = Story {
  title: "The low field",
  topic: :grain,
  party: :aurochs,
  trouble: :quarrel,
  scene: "The river has shifted and left a strip of black mud, lower than any other field. The "
    + "Aurochs House says it is theirs, and offers you a stony slope to keep quiet about it.",
  recalled: "the Aurochs claimed the low field by the river",
  open: Choice {
    label: "Let them have it, and sow the slope",
    deed: "let them have it and sowed the slope",
    needs: :wet,
    well: "Their barley drowned, and ours stood dry-footed and tall.",
    badly: "The slope baked as hard as a brick, while their mud stayed green.",
  },
  closed: Choice {
    label: "Sow it by night, before they can",
    deed: "sowed it by night",
    needs: :dry,
    well: "It was the one damp place on the plain, and it fed us all year.",
    badly: "The river came back for it, and took our seed along.",
  },
  joined: Choice {
    label: "Mark a line and take half each",
    deed: "marked a line and took half",
    needs: :roomy,
    well: "There was land enough that nobody cared to move the stones.",
    badly: "Nine more houses came to claim a half, and ours ended up as wide as a goat.",
  },
}

pub const spoiled_seed = Story {
  title: "Weevils in the seed",
  topic: :grain,
  party: :aurochs,
  trouble: :need,
  scene: "You lift the lid on the seed grain, and it moves. A third can be saved. Through the "
    + "wall you can hear the Aurochs House pouring theirs from jar to jar, on purpose.",
  recalled: "weevils got our seed and the Aurochs had plenty",
  open: Choice {
    label: "Scatter all that's left, and the bread grain too",
    deed: "scattered every grain we had",
    needs: :wet,
    well: "Every one of them came up, and we laughed all through the harvest.",
    badly: "It lay on the dust until the birds had finished with it.",
  },
  closed: Choice {
    label: "Sow one small plot, and water it by hand",
    deed: "sowed one small plot and watered it by hand",
    needs: :dry,
    well: "The wide fields all withered, and our little plot did not.",
    badly: "It was the best growing year in memory, and we had sown a patch the size of a mat.",
  },
  joined: Choice {
    label: "Take their seed, for first sheaves forever",
    deed: "took their seed and promised them our first sheaves",
    needs: :crowded,
    well: "With the whole town looking on, they had to give us their best.",
    badly: "With nobody by to see it measured, half of it was chaff.",
    leaves: :seed_debt,
  },
}

pub const black_glass = Story {
  title: "Black glass",
  topic: :grain,
  party: :strangers,
  trouble: :offer,
  scene: "Carriers from the two-peaked mountain lay blades of black glass on your roof. One "
    + "would reap as fast as three flints. They want wheat, and may or may not come again.",
  recalled: "strangers offered black glass for our wheat",
  open: Choice {
    label: "Pay what they ask, and feed them too",
    deed: "paid what they asked and fed them too",
    needs: :busy,
    well: "They told everyone on the paths, and the best bargains came to our ladder first.",
    badly: "They never came back, and when the blades chipped there were no more.",
  },
  closed: Choice {
    label: "Keep the wheat, and make do with flint",
    deed: "kept the wheat and made do with flint",
    needs: :empty,
    well: "The glass stopped coming, and only we remembered how to knap a sickle.",
    badly: "Every other house had glass, and our crop shed its grain while we sawed at it.",
  },
  joined: Choice {
    label: "Promise a basket to every carrier, always",
    deed: "promised a basket to every carrier",
    needs: :wet,
    well: "Their blades brought in a heavy harvest before the storms could.",
    badly: "We had the finest sickles in town, and nothing to cut with them.",
    leaves: :blade_tithe,
  },
}

pub const night_thief = Story {
  title: "A hand in the bin",
  topic: :grain,
  party: :family,
  trouble: :quarrel,
  scene: "The barley has been sinking faster than you eat it. Tonight you find your own aunt at "
    + "the bin with a scoop. She has been feeding a widow across the roofs.",
  recalled: "my aunt was caught giving our barley away",
  open: Choice {
    label: "Hand her a bigger scoop",
    deed: "handed her a bigger scoop",
    needs: :wet,
    well: "The widow's sons grew strong, and cleared us a new field out of gratitude.",
    badly: "The bin was empty by the thaw, and then there were two hungry houses.",
  },
  closed: Choice {
    label: "Seal the bin with clay, and stamp it",
    deed: "sealed the bin and stamped the clay",
    needs: :dry,
    well: "She sulked, but she was alive to sulk, and so were we all.",
    badly: "Shut up in that damp, the whole bin went moldy.",
  },
  joined: Choice {
    label: "Have the widow grind for her share",
    deed: "had the widow grind for her share",
    needs: :crowded,
    well: "So many houses wanted her flour that she brought in more than she ate.",
    badly: "Nobody needed flour ground, so she sat by our oven and ate.",
  },
}

pub const hungry_herders = Story {
  title: "Herders at the town's edge",
  topic: :grain,
  party: :strangers,
  trouble: :need,
  scene: "Herders have come down from the hills with thin sheep and thinner children. They ask "
    + "to graze your young barley, and swear that it grows back thicker for it.",
  recalled: "herders begged to graze our young barley",
  open: Choice {
    label: "Let the flock in",
    deed: "let the flock in",
    needs: :wet,
    well: "With rain and dung it did grow back thicker. I was as surprised as anyone.",
    badly: "Without rain, what was bitten stayed bitten.",
  },
  closed: Choice {
    label: "Stand in the field with slings",
    deed: "stood in the field with a sling",
    needs: :dry,
    well: "That first growth was all there was, and we had saved it.",
    badly: "Ungrazed, it grew so tall and soft that the first storm laid it flat.",
  },
  joined: Choice {
    label: "Trade the grazing for hill seed, next spring",
    deed: "traded the grazing for a promise of hill seed",
    needs: :busy,
    well: "They came by again in spring, with a wheat that never dropped its ears.",
    badly: "Nobody came down those paths again, with seed or without.",
  },
}

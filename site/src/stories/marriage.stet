// Matters of marriage. Most reward an open hand when the paths are busy, and a closed one when
// they're empty.
import ../rules/story { Choice, Story }

pub const shell_trader = Story {
  title: "The one with the shells",
  topic: :marriage,
  party: :strangers,
  trouble: :offer,
  scene: "Your sister has come down the ladder wearing a necklace of sea shells. The man who "
    + "gave it to her leaves for the coast in three days, and she has already packed.",
  recalled: "my sister wanted to follow a shell trader to the sea",
  open: Choice {
    label: "Let her go, with your blessing",
    deed: "let her go with my blessing",
    needs: :busy,
    well: "She was back in two summers with him, his brother and twins.",
    badly: "I watched that path for the rest of my life, and nobody came up it.",
  },
  closed: Choice {
    label: "Pull up the ladder until he's gone",
    deed: "pulled up the ladder until he had gone",
    needs: :empty,
    well: "His party was never heard of again. She married next door and had five.",
    badly: "She left with the next traders to pass, and took our cousin with her.",
  },
  joined: Choice {
    label: "Offer him a field, if he'll stay",
    deed: "offered him a field to stay",
    needs: :roomy,
    well: "There was good land to give, and he sent for his whole family.",
    badly: "The only field left was a rubbish heap. They both slipped off by night.",
  },
}

pub const leopard_match = Story {
  title: "A match through the wall",
  topic: :marriage,
  party: :leopards,
  trouble: :offer,
  scene: "Your nephew and the Leopards' youngest have been tapping to each other through the "
    + "wall all winter. Her mother has come to ask under whose floor they mean to be buried.",
  recalled: "my nephew wanted to marry a Leopard",
  open: Choice {
    label: "Let him go to live with them",
    deed: "let him go to live with them",
    needs: :busy,
    well: "Word spread that we were easy kin, and suitors came from three valleys.",
    badly: "Nobody came to take his place, and his mat stayed rolled up.",
  },
  closed: Choice {
    label: "Build a roof room, and keep them both",
    deed: "built a room on the roof and kept them both",
    needs: :empty,
    well: "In years when no one new came to town, that room was full of babies.",
    badly: "From up there they could see the travelers, and one day they joined them.",
    leaves: :roof_room,
  },
  joined: Choice {
    label: "Take her in, for half of the next harvest",
    deed: "took her in for half of a harvest",
    needs: :wet,
    well: "We never missed the barley, and she brought her little brothers.",
    badly: "We couldn't pay. They fetched her home, and he went after her.",
  },
}

pub const foundlings = Story {
  title: "The woman in the reeds",
  topic: :marriage,
  party: :strangers,
  trouble: :need,
  scene: "A woman with two children has been sleeping in the reeds. Nobody knows her speech. Your "
    + "widowed uncle has been taking her bread, and has started to wash.",
  recalled: "my uncle wanted to marry a stranger from the reeds",
  open: Choice {
    label: "Bring all three down the ladder",
    deed: "brought all three down the ladder",
    needs: :wet,
    well: "There was food for everyone, and her children were soon simply ours.",
    badly: "Three more mouths was three too many, and the smallest of us paid for it.",
  },
  closed: Choice {
    label: "Tell him that the house is full",
    deed: "told him that the house was full",
    needs: :dry,
    well: "It was a hard thing, but every child of ours lived through the hunger.",
    badly: "He saw our full bins, called me a stone, and went to live in the reeds.",
  },
  joined: Choice {
    label: "Betroth them until her people can be asked",
    deed: "betrothed them until her people could be asked",
    needs: :busy,
    well: "A traveler knew her speech, and her kin came to the wedding and stayed.",
    badly: "There was nobody to carry the question. He set off to ask it himself.",
  },
}

pub const runaway_bride = Story {
  title: "She has come home",
  topic: :marriage,
  party: :aurochs,
  trouble: :quarrel,
  scene: "Your cousin married into the Aurochs House last autumn. Last night she walked back "
    + "across the roofs, and won't say why. Her husband's people are stamping overhead.",
  recalled: "my cousin ran home from her Aurochs husband",
  open: Choice {
    label: "Let her go wherever she likes",
    deed: "let her go wherever she liked",
    needs: :busy,
    well: "She chose a kind salt carrier, and brought him home to us.",
    badly: "There was nobody else to choose, so she walked off into the hills.",
  },
  closed: Choice {
    label: "Keep her here, and sit on the hatch",
    deed: "kept her home and sat on the hatch",
    needs: :empty,
    well: "With no other brides to be had, he mended his ways and moved in with us.",
    badly: "They married him to a traveler, and no house would match with us for years.",
  },
  joined: Choice {
    label: "Buy her freedom with your place at the feast",
    deed: "bought her freedom with our place at the feast",
    needs: :crowded,
    well: "The whole town saw what we would do for our own, and wanted to marry us.",
    badly: "With nobody near to hold them to it, they came and took her baby anyway.",
    leaves: :last_at_feast,
  },
}

pub const two_suitors = Story {
  title: "The silent brother",
  topic: :marriage,
  party: :family,
  trouble: :quarrel,
  scene: "Both of your brothers love the same basket maker, and she has chosen the younger. The "
    + "elder has not spoken for a month. It is a very small room to be silent in.",
  recalled: "my two brothers loved the same woman",
  open: Choice {
    label: "Give the elder a pack, and let him wander",
    deed: "gave the elder a pack and let him wander",
    needs: :busy,
    well: "He came home with a wife who laughed at everything, even him.",
    badly: "We found the pack in the spring.",
  },
  closed: Choice {
    label: "Keep them all under one roof",
    deed: "kept them all under one roof",
    needs: :empty,
    well: "With nowhere else to go, he thawed, and raised her children like his own.",
    badly: "It came to blows, and each left with a different band of traders.",
  },
  joined: Choice {
    label: "Promise him the next room that's built",
    deed: "promised him a room of his own",
    needs: :roomy,
    well: "He built it alongside, and a man with a room is soon married.",
    badly: "There was no ground to build on. He called it a trick, and left.",
  },
}

pub const leopards_heir = Story {
  title: "A house with no children",
  topic: :marriage,
  party: :leopards,
  trouble: :need,
  scene: "Fever has left the Leopard House with nobody young. They ask for one of yours to marry "
    + "their last widower, so that someone will be there to plaster their floor.",
  recalled: "the Leopards begged for one of our young to marry",
  open: Choice {
    label: "Send whoever is willing, freely",
    deed: "sent whoever was willing",
    needs: :busy,
    well: "Newcomers filled the gap, and both houses called all the children their own.",
    badly: "Two went, nobody came, and then ours was the quiet house.",
  },
  closed: Choice {
    label: "Say that you need every one of them",
    deed: "said that we needed every one",
    needs: :empty,
    well: "Young people were scarcer than glass that year, and we still had ours.",
    badly: "They found a stranger instead, and our young left us out of shame.",
  },
  joined: Choice {
    label: "Join the houses, and owe them a child each life",
    deed: "promised them a child from every generation",
    needs: :wet,
    well: "Their cousins came to us in return, and there was bread for all the weddings.",
    badly: "Their cousins came to us in return, and brought the hunger fever with them.",
    leaves: :promised_child,
  },
}

pub const herders_daughter = Story {
  title: "The herder's terms",
  topic: :marriage,
  party: :strangers,
  trouble: :quarrel,
  scene: "A herder's daughter has been found asleep beside your cousin. Her father is on the "
    + "roof with eleven relatives. He says that no child of his will live in a hole.",
  recalled: "a herder came to fetch his daughter out of our house",
  open: Choice {
    label: "Let the pair go off with the flocks",
    deed: "let the pair go off with the flocks",
    needs: :busy,
    well: "They wintered with us every year, and left a child behind each time.",
    badly: "The flocks took another road, and we never saw them again.",
  },
  closed: Choice {
    label: "Hide her in the grain bin",
    deed: "hid her in the grain bin",
    needs: :empty,
    well: "Her people never passed this way again, and she grew to like the hole.",
    badly: "They came back every month, and in the end carried off three of ours.",
  },
  joined: Choice {
    label: "Keep her, and send a herder in every life",
    deed: "kept her, and promised a herder from every generation",
    needs: :dry,
    well: "When the fields failed, their milk kept our babies alive.",
    badly: "Their sheep got foot rot in the wet, and our children caught a cough from them.",
    leaves: :herding_summer,
  },
}

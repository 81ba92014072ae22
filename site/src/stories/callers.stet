// Who comes about each wall and oath, four lives on. A scene is told whether or not its maker is
// remembered, so it gives away neither a name nor a memory.
import ../rules/estate { Legacy }
import ../rules/story { Party }

pub data Call { title: Text, caller: Party, scene: Text }

// Our own never stand on the roof, so they couldn't be seen to call.
claim every legacy: Legacy { call_about(legacy).caller != :family }

pub fn call_about(legacy: Legacy) -> Call {
  match legacy {
    :shared_wall => Call {
      title: "Whose wall is it?",
      caller: :leopards,
      scene: "A Leopard has come with a measuring cord. He says that the wall between you was "
        + "only ever theirs, and that your roof has been resting on it out of kindness.",
    }
    :own_wall => Call {
      title: "A stride too thick",
      caller: :aurochs,
      scene: "The eldest of the Aurochs has paced her floor, and then your roof, and then her "
        + "floor again. She makes it that a stride of your west wall stands on her ground.",
    }
    :storeroom => Call {
      title: "The hollow place",
      caller: :aurochs,
      scene: "An Aurochs has been counting your roof beams, and finds more house outside than "
        + "in. He says that a sealed room belongs to the town, unless someone knows otherwise.",
    }
    :roof_room => Call {
      title: "The stolen morning",
      caller: :leopards,
      scene: "The room on your roof keeps the sun off the Leopards' figs until noon. Their "
        + "grandmother has brought a damp one to show you, and asks who ever allowed it.",
    }
    :buttress => Call {
      title: "Bricks with horns on",
      caller: :aurochs,
      scene: "The Aurochs have taken down their skulls, and say that their wall can stand by "
        + "itself. They would like the buttress now, which they recall as a loan of bricks.",
    }
    :painted_wall => Call {
      title: "The painter's heir",
      caller: :strangers,
      scene: "A man with red hands says that the cranes are his family's, and were never paid "
        + "for. He has brought a flint saw, and a sled that is just the size of your wall.",
    }
    :drying_wall => Call {
      title: "The old way to the river",
      caller: :leopards,
      scene: "The Leopards have a song about walking straight to the river, and your drying "
        + "wall is in the second verse. One of them has come to sing it until something is done.",
    }
    :brick_debt => Call {
      title: "The count of the bricks",
      caller: :aurochs,
      scene: "An Aurochs sets down a bag of clay counters, one for each brick that you owe for. "
        + "They want it settled at last. The bag seems to hold more bricks than the house does.",
    }
    :seed_debt => Call {
      title: "The children of the seed",
      caller: :aurochs,
      scene: "The Aurochs have reasoned that all your barley is descended from theirs, and so is "
        + "family. They will give up their first sheaves, for a suitable bride price.",
    }
    :blade_tithe => Call {
      title: "The last of the carriers",
      caller: :strangers,
      scene: "A glass carrier with bad knees says that she won't cross the plain for one basket "
        + "again. She will take all that's owed at once, and has a large idea of what that is.",
    }
    :promised_child => Call {
      title: "All the weddings at once",
      caller: :leopards,
      scene: "The Leopards' matchmaker is tired of coming for one child in a lifetime. She will "
        + "call it even after a single great wedding, and has begun to count your young aloud.",
    }
    :herding_summer => Call {
      title: "The far pastures",
      caller: :strangers,
      scene: "The herders are moving beyond the mountains. Their headman will untie the old knot "
        + "if enough of yours go with them for good. He holds up a great many fingers.",
    }
    :last_at_feast => Call {
      title: "The place by the ashes",
      caller: :aurochs,
      scene: "The Aurochs' feast keeper says that you may leave the last place, once you have "
        + "begged their pardon from every roof. Nobody agrees on how much there is to pardon.",
    }
    :leopard_roof => Call {
      title: "The worn broom",
      caller: :leopards,
      scene: "A Leopard has come with your own broom. You can be done with it, she says, if you "
        + "own before the town to all the harm that your smoke did. She has made a long list.",
    }
  }
}

test "each of the fourteen has a title and a scene of its own" {
  calls = Legacy.all.map(call_about)
  expect Set.of(calls.map(call => call.title)).size == 14
  expect Set.of(calls.map(call => call.scene)).size == 14
}

import test_tabs { css }
import ../rules/estate { Legacy }
import ../rules/lineage { Life }
import ../rules/stores { Stores }
import ../testing/by_hand { dry, hardest, holding, last_funeral, life_ending }
import ../testing/drafts { draft_of }
import ../testing/tabs { forget, open_as_dunu, open_game, stores_shown }

with test_tabs

test "each grave lists what it could still witness, and the question names it" {
  tab = open_as_dunu(:dead(hardest))
  expect tab.texts(css(".to-witness p"))
    == ["Could still witness", "Could still witness", "Has nothing left to witness"]
  expect tab.texts(css(".life-1 .to-witness li"))
    == ["Barley to the Aurochs, for their bricks To be heard in the fifth life"]
  expect tab.texts(css(".life-2 .to-witness li"))
    == ["The drying wall To be heard in the sixth life"]
  tab.click("Forget Kira")
  expect tab.has_text(css("dialog"), "Nothing will lose its witness.")
  tab.click("Not yet")
  tab.click("Forget Ama")
  expect tab.has_text(css("dialog"), "no witness for “Barley to the Aurochs, for their bricks”.")
}

test "after a hearing, a grave can witness only what was kept, on leaving" {
  left: List<(Int, Legacy)> = [(1, :brick_debt), (1, :storeroom), (1, :buttress)]
  tab = open_game(life_ending(5, [1, 3, 4], left, Stores {}))
  for answer in ["keep", "end", "keep"] {
    tab.click(css(".answer-{answer}"))
    tab.click("See the caller off")
  }

  expect tab.texts(css(".to-witness li")) == [
    "Barley to the Aurochs, for their bricks To be settled on leaving",
    "The buttress To be settled on leaving",
  ]
  tab.click("Forget Ama")
  expect tab.has_text(
    css("dialog"),
    "for “Barley to the Aurochs, for their bricks” or “The buttress”.",
  )
}

// In play, only the third, fifth and seventh lives can have just one kind of hard time. So the
// third funeral here is from an edited game, whose second life had dry years.
test "a funeral lists the very account that the heir begins with" {
  (life, graves, name) = each<(Int, List<Int>, Str)>((2, [1], "Besh"), (3, [1, 2], "Kira"))
  saga = life_ending(life, graves, [(1, :brick_debt), (2, :storeroom)], holding(5, 7, 6))
  var draft = draft_of(saga)
  draft.stage = :dead(dry)
  if life == 3 {
    live_in(edit draft.lineage.ancestors[1], dry)
    live_in(edit draft.lineage.living, Times {})
  }

  tab = open_game(draft.game())
  dues: List<Text> = [
    "Barley to the Aurochs, for their bricks −1 grain",
    "The storeroom wall +1 grain",
    "Thin harvests in dry years −2 grain",
  ]
  expect tab.texts(css(".telling .signs li")) == ["Dry years", "Room to build", "Busy paths"]
  expect tab.texts(css(".entries li")) == dues
  tab.click("Bury {name} under the floor")
  expect tab.texts(css(".entries li")) == dues and stores_shown(tab) == "3, 7, 6"
}

fn live_in(edit life: Life, times: Times) {
  life.times = times
  for edit memory in life.memories {
    memory.went_well = memory.matter.goes_well(memory.way, times)
  }
}

test "a funeral warns of dues that will end the house" {
  kin = each(3, 4)
  tab = open_as_dunu(:dead(hardest), stores: holding(1, kin, 2))
  expect tab.texts(css(".entries li")).last() == "The house couldn't pay, so people left −1 kin"
  expect tab.is_visible("No kin will be left.") == (kin == 3)
}

test "a funeral says so when nothing is due" {
  var draft = draft_of(life_ending(5, [1, 3, 4], [(1, :brick_debt)], Stores {}))
  draft.bequests[0].answer = :end
  draft.stage = :dead(Times {})
  tab = open_game(draft.game())
  expect tab.is_visible("Nothing is due.")
  forget(tab, "Ama")
  expect stores_shown(tab) == "6, 8, 6"
}

test "the eighth funeral shows what each forgetting would leave, in place of dues" {
  tab = open_game(last_funeral(holding(4, 9, 8)))
  expect tab.texts(css(".entries li")) == [
    "Forgetting Eshi leaves 1 grain, 9 kin, 6 standing. A thin house, but a living one",
    "Forgetting Ilka leaves 4 grain, 9 kin, 2 standing. A thin house, but a living one",
    "Forgetting Oren leaves 4 grain, 9 kin, 6 standing. A good house, with jars to carry",
  ]

  poor = open_game(last_funeral(holding(0, 2, 1)))
  expect poor.texts(css(".entries li"))[1..] == [
    "Forgetting Ilka leaves 0 grain, 0 kin, 0 standing. The hearth goes cold",
    "Forgetting Oren leaves 0 grain, 1 kin, 0 standing. A thin house, but a living one",
  ]
}

test "the fourth funeral rebuilds the house where it stands, and its walls and oaths remain" {
  tab = open_as_dunu(:dead(hardest))
  expect tab.has_text(
    css(".summons"),
    "The floor is full, so the house must be pulled down and rebuilt on its old walls.",
  )
  expect tab.count(css(".grave .changed")) > 0
  tab.click("Forget Ama")
  expect tab.has_text(css("dialog"), "Any walls and obligations will remain.")
}

test "the eighth funeral moves the house, and with no heir to advise no sign is struck out" {
  tab = open_game(last_funeral(holding(4, 9, 8)))
  expect tab.has_text(
    css(".summons"),
    "The town is moving across the river, and the house must be rebuilt there.",
  )
  expect tab.count(css(".grave .signs li")) == 9 and tab.count(css(".grave .changed")) == 0
  tab.click("Forget Oren")
  expect tab.has_text(
    css("dialog"),
    "Any walls and obligations will be settled as the house leaves.",
  )
  tab.click("Let the name go")
  expect tab.is_visible("The house has lasted")
  expect tab.count(css(".grave .signs li")) == 9 and tab.count(css(".grave .changed")) == 0
}

test "a funeral lists the life that has just ended" {
  tab = open_as_dunu(:dead(hardest))
  expect tab.texts(css(".telling .lessons li")) == [
    "The painter of cranes: Joined hands went well Ama urged it.",
    "Herders at the town's edge: Closed hand went well",
    "She has come home: Open hand went well Ama and Besh urged it.",
    "The low field: Joined hands went badly",
  ]
}

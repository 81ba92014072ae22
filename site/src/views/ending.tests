import test_tabs { css }
import ../testing/by_hand { hardest, holding, last_funeral }
import ../testing/tabs { forget, open_as_dunu, open_game, stores_shown }

with test_tabs

test "a house that can't pay its dues dies out, and another can be founded" {
  tab = open_as_dunu(:dead(hardest), stores: Stores { grain: 1, kin: 3, standing: 2 })
  forget(tab, "Kira")
  expect tab.texts(css("#telling")) == ["The hearth goes cold"]
  expect tab.texts(css(".entries li")).last() == "The house couldn't pay, so people left −1 kin"
  expect tab.has_text(css(".dig"), "finds 4 burials, 1 added wall and 1 knotted cord.")
  tab.click("Found another house")
  expect tab.texts(css("#telling")) == ["A town with no streets"]
  expect tab.count(css(".grave, .layer")) == 0
}

test "the tally counts advice that was heeded and went badly" {
  tab = open_as_dunu(:facing(:shell_trader), stores: Stores { kin: 2 })
  expect tab.texts(css(".way-closed .whisper")) == ["Ama warns"]
  tab.click(css(".way-closed"))
  expect tab.texts(css(".entries li"))
    == ["It went badly −2 kin", "You defied the dead −1 standing"]
  tab.click("Let the years pass")
  expect tab.texts(css(".tally dd")) == ["9 of 14", "4", "2"]

  misled = open_as_dunu(:facing(:empty_basket), stores: Stores { grain: 0, kin: 1 })
  misled.click(css(".way-open"))
  misled.click("Let the years pass")
  expect misled.texts(css(".tally dd")) == ["9 of 14", "5", "3"]
}

test "a choice that nobody spoke of isn't counted as heeded" {
  tab = open_as_dunu(:facing(:shell_trader), stores: Stores { kin: 2 })
  expect tab.count(css(".way-joined .whisper")) == 0
  tab.click(css(".way-joined"))
  tab.click("Let the years pass")
  expect tab.texts(css(".tally dd")) == ["9 of 14", "4", "2"]
}

test "the dig counts a wall that was built in the last life" {
  tab = open_as_dunu(:facing(:leopard_match), stores: Stores { kin: 2 })
  tab.click(css(".way-closed"))
  tab.click("Let the years pass")
  expect tab.has_text(css(".dig"), "finds 3 burials, 2 added walls and 1 knotted cord.")
}

test "leaving settles all that's open, with the three who are carried as witnesses" {
  (name, left, ending) = each(
    ("Oren", "4, 9, 6", "A good house, with jars to carry"),
    ("Eshi", "1, 9, 6", "A thin house, but a living one"),
    ("Ilka", "4, 9, 2", "A thin house, but a living one"),
  )
  tab = open_game(last_funeral(holding(4, 9, 8)))
  forget(tab, name)
  expect stores_shown(tab) == left and tab.texts(css("#telling")) == [ending]
  expect tab.has_text(css(".dig"), "finds 8 burials, 2 added walls and 2 knotted cords.")
}

test "leaving is one listed account" {
  tab = open_game(last_funeral(holding(4, 9, 8)))
  forget(tab, "Eshi")
  expect tab.texts(css(".entries li")) == [
    "Paid with no witness: Barley to the Aurochs, for their bricks −6 grain",
    "Given up with no witness: The buttress nothing",
    "Paid with a witness: Sweeping the Leopards' roof −2 standing",
    "Given up with a witness: The drying wall +3 grain",
  ]
}

test "a poor house lasts or goes cold on leaving, by whom it forgets" {
  (name, left, ending) = each(
    ("Oren", "0, 1, 0", "A thin house, but a living one"),
    ("Ilka", "0, 0, 0", "The hearth goes cold"),
  )
  tab = open_game(last_funeral(holding(0, 2, 1)))
  forget(tab, name)
  tab.reload()
  expect stores_shown(tab) == left and tab.texts(css("#telling")) == [ending]
  expect tab.has_text(css(".dig"), "finds 8 burials")
}

// What a wall or an oath is said to give and take, on its choice and in the mound.
import json
import test_tabs { css }
import ../rules/estate { Legacy }
import ../rules/lineage { Life }
import ../testing/by_hand { about_to_make, as_dunu, choice_that_leaves, hardest, holding }
import ../testing/drafts { draft_of }
import ../testing/players { at_matter }
import ../testing/tabs { forget, open_game }

with test_tabs

test "the eighth life's wall gives its price on leaving, whoever is forgotten" {
  tab = open_game(about_to_make(8, :storeroom))
  wall = css(".choice", showing: "Wall off a storeroom and seal it in")
  expect tab.texts(css(".choice .terms")) == ["A wall: −2 grain now, +3 grain on leaving"]
  expect tab.count(css(".choice .outlook")) == 0
  tab.click(wall)
  expect tab.texts(css(".layer li")) == ["The storeroom wall +3 grain on leaving"]
  tab.click("Let the years pass")
  forget(tab, each("Eshi", "Ilka", "Oren"))
  expect tab.texts(css(".entries li")) == ["Given up with a witness: The storeroom wall +3 grain"]
  expect tab.texts(css(".layer li")) == ["The storeroom wall Given up"]
}

test "the seventh life's wall still gives in each later life" {
  tab = open_game(about_to_make(7, :storeroom))
  expect tab.texts(css(".choice .terms")) == ["A wall: −2 grain now, +1 grain each later life"]
  expect tab.texts(css(".choice .outlook")) == ["To be settled on leaving"]
  tab.click(css(".choice", showing: "Wall off a storeroom and seal it in"))
  expect tab.texts(css(".layer li"))
    == ["The storeroom wall +1 grain each life To be settled on leaving"]
}

test "on leaving, an oath takes from its own store, and every wall gives grain" {
  (legacy, label, terms, entry) = each<(Legacy, Str, Str, Str)>(
    (
      :promised_child,
      "Join the houses, and owe them a child each life",
      "An oath: +3 kin now, −2 kin on leaving",
      "Paid with a witness: A child to marry a Leopard −2 kin",
    ),
    (
      :roof_room,
      "Build a roof room, and keep them both",
      "A wall: −2 grain now, +3 grain on leaving",
      "Given up with a witness: The room on the roof +3 grain",
    ),
  )
  tab = open_game(about_to_make(8, legacy))
  expect tab.has_text(css(".choice", showing: label), terms)
  tab.click(css(".choice", showing: label))
  tab.click("Let the years pass")
  forget(tab, "Ilka")
  expect tab.texts(css(".entries li")) == [entry]
}

test "a house that goes cold in its eighth life is promised nothing by that life's wall" {
  tab = open_game(about_to_make(8, :own_wall, stores: holding(0, 1, 0)))
  tab.click(css(".way-closed"))
  tab.click("Let the years pass")
  expect tab.texts(css("#telling")) == ["The hearth goes cold"]
  expect tab.texts(css(".layer li")) == ["The thick west wall"]
}

test "every wall and oath brings what its terms and the mound said, when they said" {
  set_time_limit(120s)
  (life, legacy) = (each(7, 8), Legacy.all[each(0..14)])
  tab = open_game(about_to_make(life, legacy, stores: holding(9, 9, 9)))
  choice = ".way-{choice_that_leaves(legacy).1.name}"
  terms = tab.texts(css("{choice} .terms"))[0]
  tab.click(css(choice))
  now = tab.texts(css(".entries .amount"))
  in_mound = tab.texts(css(".layer li"))[0]
  tab.click("Let the years pass")
  forget(tab, "Ilka")
  later = tab.texts(css(".entries li:first-child .amount"))[0]
  expect tab.has_text(css(".entries li:first-child"), legacy.title)
  has_left = tab.is_visible("The house has lasted")
  expect terms.ends_with(", {later} {if has_left { "on leaving" } else { "each later life" }}")
  expect now.any(amount => terms.contains(": {amount} now,"))
  expect in_mound.contains(" {later} {if has_left { "on leaving" } else { "each life" }}")
}

test "a choice says when its wall or oath will be heard, or that leaving settles it" {
  tab = open_game(at_matter(1))
  expect tab.texts(css(".choice .outlook")) == List.filled(3, "To be heard in the fifth life")

  fourth = as_dunu(:facing(:spoiled_seed))
  tab.store(:local, "saga", json.encode(fourth))
  expect tab.texts(css(".choice .outlook")) == ["To be heard in the eighth life"]

  var fifth = draft_of(as_dunu(:dead(hardest)))
  fifth.lineage.ancestors = fifth.lineage.ancestors[1..] + [fifth.lineage.living]
  fifth.lineage.living = Life { number: 5, name: "Eshi", times: hardest }
  fifth.stage = fourth.stage
  tab.store(:local, "saga", json.encode(fifth))
  expect tab.texts(css(".choice .outlook")) == ["To be settled on leaving"]
}

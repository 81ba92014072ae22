// Names that hold characters which can't be seen, or which set the direction of text.
import json
import test_tabs { css, open_tab }
import ./fixtures { forget, holding, last_funeral, open_game, open_saved, saved_game }
import ./rules/chronicle { chronicle_at, facing }
import ./rules/players { play_until }

with test_tabs

const unseen: List<Char> = ['\u{fff9}', '\u{fffa}', '\u{fffb}', '\u{fffc}', '\u{2800}']

test "an unseen character is no name, and doesn't make an ancestor's name a new one" {
  tab = open_game(chronicle_at(2, stage => stage is :born(_)))
  for char in unseen {
    tab.type("Your name", "Ama{char}")
    expect tab.texts(css("#name-fault")) == ["Someone under the floor still answers to that."]
    tab.type("Your name", "{char}")
    expect tab.texts(css("#name-fault")) == ["You'll need a name to be remembered by."]
  }
}

test "a game that was saved with such a name in a grave plays on" {
  char = unseen[each(0..5)]
  saved = json.encode(chronicle_at(3, stage => stage is :born(_)))
  tab = open_saved(saved.replace("Eshi", each("Ama{char}", "{char}")))
  expect tab.count(css(".grave")) == 2
  tab.click("Climb down the ladder")
  tab.click(css(".way-open"))
  tab.reload()
  expect tab.is_visible("Let the years pass") and tab.count(css(".verdict")) == 2
}

test "a name that was saved with an unseen character is taken without it" {
  saved = json.encode(chronicle_at(2, stage => stage is :born(_)))
  tab = open_saved(saved.replace("Ama", "Ama{unseen[each(0..5)]}"))
  tab.type("Your name", "Ama")
  expect tab.texts(css("#name-fault")) == ["Someone under the floor still answers to that."]
}

test "a name that ends by setting the direction of text is taken, and passes none of that on" {
  name = "Ilu{each('\u{202e}', '\u{202b}', '\u{2067}')}"
  tab = open_game(chronicle_at(2, stage => stage is :born(_)))
  tab.type("Your name", name)
  tab.click("Climb down the ladder")
  expect tab.texts(css(".telling .kicker"))[0].starts_with("Ilu, aged 16")

  tab.store(:local, "saga", json.encode(facing(3, :empty_basket)).replace("Ama", name))
  expect tab.texts(css(".whose-word")) == ["Ilu urged it."]

  tab.store(:local, "saga", json.encode(last_funeral(holding(4, 9, 8))).replace("Oren", name))
  expect tab.texts(css(".grave h3"))[2] == "Ilu the seventh life"
  expect tab.texts(css(".partings span"))[2] == "Forgetting Ilu leaves 4 grain, 9 kin, 6 standing."
  tab.click("Forget Ilu")
  expect tab.is_visible("Forget Ilu?")
}

test "a Hebrew name is isolated from the words around it, and is saved as it was typed" {
  tab = open_game(chronicle_at(2, stage => stage is :born(_)))
  tab.type("Your name", "שרה")
  tab.click("Climb down the ladder")
  expect tab.texts(css(".telling .kicker"))[0].starts_with("\u{2068}שרה\u{2069}, aged 16")
  expect saved_game(tab).lineage.living.name == "שרה"
}

test "thirteen letters are refused, and twelve are taken, however many spaces are around them" {
  tab = open_tab("/")
  tab.type("Your name", "Abcdefghijklm")
  expect tab.texts(css("#name-fault")) == ["Nobody can remember more than 12 letters."]
  expect tab.is_disabled("Climb down the ladder")
  tab.type("Your name", "  Abcdefghijkl  ")
  tab.click("Climb down the ladder")
  for age in [16, 23, 31, 42] {
    expect tab.texts(css(".telling .kicker"))[0].starts_with("Abcdefghijkl, aged {age} · ")
    tab.click(css(".way-closed"))
    expect tab.texts(css(".telling .kicker"))[0].starts_with("Abcdefghijkl, aged {age} · ")
    tab.click("Let the years pass")
  }
}

test "a forgotten name can be typed again, and doesn't bring back the one who had it" {
  tab = open_game(chronicle_at(4, stage => stage is :dead(_)))
  forget(tab, "Ama")
  tab.type("Your name", "Ama")
  tab.click("Climb down the ladder")
  expect tab.texts(css(".telling .kicker"))[0].starts_with("Ama, aged 16")
  expect tab.texts(css(".layer.life-1 h3")) == ["Someone the first life"]

  at_hearing = play_until(:seer, 0, saga => saga.stage is :hearing(_), from: saved_game(tab))
  tab.store(:local, "saga", json.encode(at_hearing))
  expect tab.texts(css(".at-issue strong")) == ["The thick west wall"]
  expect tab.texts(css(".witness")) == ["Nobody remembers, so there is no witness."]
  expect tab.texts(css(".layer.life-1 h3")) == ["Someone the first life"]
}

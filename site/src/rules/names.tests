// The rules for names, and then what the page does with them.
import json
import test_tabs { css, open_tab }
import ../testing/by_hand { holding, last_funeral }
import ../testing/chronicle { chronicle_at, chronicle_facing }
import ../testing/players { play_until }
import ../testing/tabs { forget, open_game, open_saved, saved_game }
import ./saga { Saga }

fn as_heir_of(founder: Str) -> Saga {
  var saga = Saga()
  expect saga.play(:begin(founder), 0)
  play_until(:seer, 0, it => it.lineage.living.number == 2, from: saga)
}

test "a name can't be blank, long, or that of someone under the floor" {
  var saga = as_heir_of("Ama")
  expect saga.lineage.name_fault(" ") == :blank
  expect saga.lineage.name_fault("Thirteen long") == :too_long
  expect saga.lineage.name_fault(" AMA ") == :taken
  expect not saga.play(:begin("Ama"), 0)
  expect saga.play(:begin(" Çatal Çiçeği "), 0)
  expect saga.lineage.living.name == "Çatal Çiçeği"
}

test "a zero-width space is no name, and doesn't make an ancestor's name a new one" {
  saga = as_heir_of("Ama")
  expect saga.lineage.name_fault("\u{200b}") == :blank
  expect saga.lineage.name_fault("Ama\u{200b}") == :taken
}

// Every character that a page draws as nothing, or as just a space.
fn unseen() -> List<Char> {
  List
    .filled_by(0xe1000, code => Char.of(code))
    .filter_map(char => char)
    .filter(
      char => char.is_space()
        or unicode.is_default_ignorable(char)
        or unicode.category(char) == :control
        or char is '\u{fff9}'..='\u{fffc}' | '\u{2800}'
    )
}

test "names that read the same on the page are the same name" {
  saga = as_heir_of("Old Ama")
  for char in unseen() {
    expect saga.lineage.name_fault("{char} {char}") == :blank
    for name in ["{char}Old Ama", "Old {char}Ama", "Old Ama{char}"] {
      expect saga.lineage.name_fault(name) == :taken
    }

    expect saga.lineage.name_fault("Old {char}Uma") is none
  }

  expect as_heir_of("Old\u{200b}  Ama").lineage.name_fault("Old Ama") == :taken
  expect saga.lineage.name_fault("Oldama") is none
}

test "an object's mark counts as nothing in a name, and a blank Braille cell as a space" {
  var saga = as_heir_of("Old Ama")
  expect saga.lineage.name_fault("Old\u{2800}Ama") == :taken
    and saga.lineage.name_fault("Ol\u{fffc}d Ama") == :taken
  expect saga.lineage.name_fault("Ol\u{2800}d Ama") is none
    and saga.lineage.name_fault("Old\u{fffc}Ama") is none
  expect saga.play(:begin("Çatal\u{2800}Çiçeği\u{fffc}\u{2800}"), 0)
  expect saga.lineage.living.name == "Çatal Çiçeği"
}

test "a blank name is explained, and can't be sent with Enter" with test_tabs {
  tab = open_tab("/")
  tab.type("Your name", "  ")
  expect tab.is_visible("You'll need a name to be remembered by.")
  tab.press_in("Your name", "enter")
  expect tab.texts(css("#telling")) == ["A town with no streets"]
}

const tidied_away: List<Char> = ['\u{fff9}', '\u{fffa}', '\u{fffb}', '\u{fffc}', '\u{2800}']

test "an unseen character is no name, and doesn't make an ancestor's name a new one"
    with test_tabs {
  tab = open_game(chronicle_at(2, stage => stage is :born(_)))
  for char in tidied_away {
    tab.type("Your name", "Ama{char}")
    expect tab.texts(css("#name-fault")) == ["Someone under the floor still answers to that."]
    tab.type("Your name", "{char}")
    expect tab.texts(css("#name-fault")) == ["You'll need a name to be remembered by."]
  }
}

test "a game that was saved with such a name in a grave plays on" with test_tabs {
  char = tidied_away[each(0..5)]
  saved = json.encode(chronicle_at(3, stage => stage is :born(_)))
  tab = open_saved(saved.replace("Eshi", each("Ama{char}", "{char}")))
  expect tab.count(css(".grave")) == 2
  tab.click("Climb down the ladder")
  tab.click(css(".way-open"))
  tab.reload()
  expect tab.is_visible("Let the years pass") and tab.count(css(".verdict")) == 2
}

test "a name that was saved with an unseen character is taken without it" with test_tabs {
  saved = json.encode(chronicle_at(2, stage => stage is :born(_)))
  tab = open_saved(saved.replace("Ama", "Ama{tidied_away[each(0..5)]}"))
  tab.type("Your name", "Ama")
  expect tab.texts(css("#name-fault")) == ["Someone under the floor still answers to that."]
}

test "a name that ends by setting the direction of text is taken, and passes none of that on"
    with test_tabs {
  name = "Ilu{each('\u{202e}', '\u{202b}', '\u{2067}')}"
  tab = open_game(chronicle_at(2, stage => stage is :born(_)))
  tab.type("Your name", name)
  tab.click("Climb down the ladder")
  expect tab.texts(css(".telling .kicker"))[0].starts_with("Ilu, aged 16")

  tab.store(:local, "saga", json.encode(chronicle_facing(3, :empty_basket)).replace("Ama", name))
  expect tab.texts(css(".whose-word")) == ["Ilu urged it."]

  tab.store(:local, "saga", json.encode(last_funeral(holding(4, 9, 8))).replace("Oren", name))
  expect tab.texts(css(".grave h3"))[2] == "Ilu the seventh life"
  expect tab.texts(css(".partings span"))[2] == "Forgetting Ilu leaves 4 grain, 9 kin, 6 standing."
  tab.click("Forget Ilu")
  expect tab.is_visible("Forget Ilu?")
}

test "a Hebrew name is isolated from the words around it, and is saved as it was typed"
    with test_tabs {
  tab = open_game(chronicle_at(2, stage => stage is :born(_)))
  tab.type("Your name", "שרה")
  tab.click("Climb down the ladder")
  expect tab.texts(css(".telling .kicker"))[0].starts_with("\u{2068}שרה\u{2069}, aged 16")
  expect saved_game(tab).lineage.living.name == "שרה"
}

test "thirteen letters are refused, and twelve are taken, however many spaces are around them"
    with test_tabs {
  tab = open_tab("/")
  tab.type("Your name", "Abcdefghijklm")
  expect tab.texts(css("#name-fault")) == ["Nobody can remember more than 12 letters."]
  expect tab.is_disabled("Climb down the ladder")
  tab.type("Your name", "  Abcdefghijkl  ")
  tab.click("Climb down the ladder")
  for age in [16, 23, 31, 42] {
    expect tab.texts(css(".telling .kicker"))[0].starts_with("Abcdefghijkl, aged {age} · ")
    tab.click(css(".way-closed"))
    expect tab.texts(css(".telling .kicker"))[0].starts_with("Abcdefghijkl, aged {age} · ")
    tab.click("Let the years pass")
  }
}

test "a forgotten name can be typed again, and doesn't bring back the one who had it"
    with test_tabs {
  tab = open_game(chronicle_at(4, stage => stage is :dead(_)))
  forget(tab, "Ama")
  tab.type("Your name", "Ama")
  tab.click("Climb down the ladder")
  expect tab.texts(css(".telling .kicker"))[0].starts_with("Ama, aged 16")
  expect tab.texts(css(".layer.life-1 h3")) == ["Someone the first life"]

  at_hearing = play_until(:seer, 0, saga => saga.stage is :hearing(_), from: saved_game(tab))
  tab.store(:local, "saga", json.encode(at_hearing))
  expect tab.texts(css(".at-issue strong")) == ["The thick west wall"]
  expect tab.texts(css(".witness")) == ["Nobody remembers, so there is no witness."]
  expect tab.texts(css(".layer.life-1 h3")) == ["Someone the first life"]
}

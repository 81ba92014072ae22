import json
import test_tabs { BrowserTab, css, wait }
import ../rules/counsel { whose_word }
import ../rules/saga { Saga }
import ../testing/by_hand { as_dunu }
import ../testing/chronicle { chronicle_at, chronicle_facing }
import ../testing/players { Player, play_until }
import ../testing/tabs { forget, open_game, open_saved }

with test_tabs

fn lines(tab: BrowserTab, within: Str) -> List<Text> { tab.texts(css("{within} .whose-word")) }

fn funeral_of(life: Int) -> Saga { chronicle_at(life, stage => stage is :dead(_)) }

test "the founder took nobody's word" {
  tab = open_game(Saga())
  for memory in funeral_of(1).lineage.living.memories {
    saga = chronicle_at(1, stage => stage is :settled(it, _) and it == memory)
    tab.store(:local, "saga", json.encode(saga))
    expect tab.count(css(".telling blockquote")) == 1 and lines(tab, "main") == []
  }

  tab.click("Let the years pass")
  lessons: List<Text> = [
    "The first wall: Closed hand went well",
    "The empty basket: Open hand went well",
    "The silent brother: Closed hand went badly",
    "A match through the wall: Joined hands went well",
  ]
  expect tab.texts(css(".telling .lessons li")) == lessons and lines(tab, "main") == []
  tab.click("Bury Ama under the floor")
  expect tab.texts(css(".grave .lessons li")) == lessons and lines(tab, "main") == []
}

test "an outcome names only someone who spoke about the way that was chosen" {
  (way, expected) =
    each<(Str, List<Text>)>(("open", ["Ama urged it."]), ("closed", []), ("joined", []))
  tab = open_game(chronicle_facing(2, :empty_basket))
  tab.click(css(".way-{way}"))
  expect tab.is_visible("It went well") == (way == "open") and lines(tab, "main") == expected
  expect lines(tab, ".telling") == expected
}

test "a memory has its line at the funeral, and on the grave as the heir is named" {
  tab = open_game(funeral_of(2))
  lessons: List<Text> = [
    "The empty basket: Open hand went well Ama urged it.",
    "The silent brother: Closed hand went badly Ama warned against it.",
    "A house against yours: Joined hands went well",
    "A house with no children: Joined hands went well Ama urged it.",
  ]
  expect tab.texts(css(".telling .lessons li")) == lessons
  tab.click("Bury Eshi under the floor")
  expect tab.is_visible("Your name") and tab.texts(css(".life-2 .lessons li")) == lessons
  expect lines(tab, ".grave.life-1") == []
}

test "a warning that was ignored is named, and costs what it did before" {
  tab = open_game(chronicle_facing(2, :two_suitors))
  tab.click(css(".way-closed"))
  expect lines(tab, ".telling") == ["Ama warned against it."]
  expect tab.texts(css(".entries li"))
    == ["It went badly −2 kin", "You defied the dead −1 standing"]
}

test "advice is followed by its own memory's line, and not by the present matter's" {
  tab = open_game(chronicle_facing(3, :empty_basket))
  expect tab.texts(css(".life-2 blockquote + .whose-word")) == ["Ama urged it."]
  expect lines(tab, "main") == ["Ama urged it."]
    and not tab.has_text(css(".life-2 blockquote"), "urged")
  tab.click(css(".way-open"))
  for _ in 0..2 {
    expect tab.is_visible("It went badly") and lines(tab, ".telling") == ["Ama and Eshi urged it."]
    expect lines(tab, ".floor") == ["Ama urged it."]
    tab.reload()
  }
}

test "those who urged come before those who warned" {
  tab = open_game(chronicle_facing(4, :empty_basket))
  tab.click(css(".way-open"))
  expect tab.is_visible("It went badly")
  expect lines(tab, ".telling") == ["Ama and Eshi urged it. Kira warned against it."]
}

test "a line is the same when the dead cancel out, and standing doesn't change" {
  tab = open_game(as_dunu(:facing(:empty_basket)))
  tab.click(css(".way-closed"))
  expect tab.texts(css(".entries li")) == ["It went well +2 grain"]
  expect lines(tab, ".telling") == ["Kira urged it. Besh warned against it."]
}

test "three wide names wrap on a phone" {
  saved = json.encode(chronicle_facing(4, :two_suitors))
  (ama, eshi, kira) = ("W".repeat(12), "M".repeat(12), "WM".repeat(6))
  tab = open_saved(saved)
  tab.resize(360, 740)
  tab.click(css(".way-closed"))
  expect lines(tab, ".telling") == ["Ama, Eshi and Kira warned against it."]
  one_row = tab.bounding_box(css(".telling .whose-word")).height

  for text in [tab.stored(:local, "saga") else "", json.encode(funeral_of(4))] {
    tab.store(:local, "saga", text.replace("Ama", ama).replace("Eshi", eshi).replace("Kira", kira))
    line = css(".telling .whose-word", text: "{ama}, {eshi} and {kira} warned against it.")
    expect tab.bounding_box(line).height > 1.5 * one_row
    expect not tab.overflows_horizontally(css("html, .telling, .grave, .lessons, .whose-word"))
  }
}

test "a witness's memory has its line, and the grave of the one who urged it says nothing" {
  tab = open_game(chronicle_at(6, stage => stage is :hearing(_)))
  expect tab.texts(css(".at-issue strong")) == ["A child to marry a Leopard"]
  expect tab.texts(css(".life-2 blockquote + .whose-word")) == ["Ama urged it."]
  expect tab.count(css(".grave.life-1")) == 1
    and tab.count(css(".grave.life-1 > :not(header)")) == 0
  tab.click(css(".answer-end"))
  expect lines(tab, "main") == ["Ama urged it."]
}

test "someone who is forgotten drops out of every line" {
  tab = open_game(funeral_of(4))
  expect lines(tab, ".telling")[0] == "Ama and Eshi urged it. Kira warned against it."
  expect lines(tab, ".grave.life-2").size == 3
  forget(tab, "Ama")
  expect lines(tab, ".grave.life-4")[..2]
    == ["Eshi urged it. Kira warned against it.", "Eshi and Kira warned against it."]
  expect lines(tab, ".grave.life-2") == []
  expect not tab.screen().contains("Ama")
    and not (tab.stored(:local, "saga") else "Ama").contains("Ama")
}

test "the graves have their lines at the ending" {
  (player, kicker) =
    each<(Player, Str)>((:seer, "The house has lasted"), (:fool, "No kin are left"))
  saga = play_until(player, 0, _ => false, from: funeral_of(3))
  tab = open_game(saga)
  expect tab.texts(css(".telling .kicker")) == [kicker]
  for life in saga.lineage.ancestors {
    expect lines(tab, ".grave.life-{life.number}")
      == life.memories.filter_map(memory => whose_word(saga.lineage, life.number, memory))
  }

  expect lines(tab, ".floor").size > 0
}

test "the matter and three voices with their lines fit a laptop's window together" {
  tab = open_game(chronicle_facing(4, :two_suitors))
  tab.resize(1280, 800)
  wait(2s)
  expect lines(tab, ".floor").size == 2
  for box in tab.bounding_boxes(css(".tablet, .grave")) { expect box.y + box.height <= 800.0 }
}

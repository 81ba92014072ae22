// Games that earlier builds saved. Those in testing/golden are those builds' own.
import json
import test_tabs { css }
import ./rules/saga { Saga }
import ./rules/times { Times }
import ./testing/by_hand { after_matters, holding }
import ./testing/drafts { draft_of }
import ./testing/players { play_until }
import ./testing/tabs { forget, open_saved, saved_game, stores_shown }

with test_tabs

const seventh_life: Str = embed "testing/golden/seventh_life.json"
const departed: Str = embed "testing/golden/departed.json"

test "an older game hears what's still to come, and leaving settles what was missed" {
  tab = open_saved(seventh_life)
  expect stores_shown(tab) == "3, 10, 0"
  expect tab.texts(css(".grave h3"))
    == ["Ama the first life", "Eshi the second life", "Nesh the sixth life"]

  var saga = saved_game(tab), heard = List<(Int, Int)>()
  while not saga.stage.is_over() {
    if saga.stage is :hearing(bequest) { heard.push((bequest.maker, saga.lineage.living.number)) }
    before = copy saga
    saga = play_until(:seer, 0, it => it != before, from: before)
  }

  expect heard == [(3, 7)]
  :left(account) = saga.stage else panic("the house should last")
  expect account.entries[0].reason == "Paid with a witness: Barley to the Aurochs, for their bricks"
  expect account.entries[0].amount == -2 and not saga.lineage.has_forgotten(1)
}

test "an older game that's already at the funeral has missed that life's hearing" {
  saga = after_matters(5, [1, 3, 4], [(1, :brick_debt)], holding(5, 7, 6))
  var draft = draft_of(saga)
  draft.stage = :dead(Times {})
  tab = open_saved(json.encode(draft))
  forget(tab, "Kira")
  expect tab.texts(css(".entries li")) == ["Barley to the Aurochs, for their bricks −1 grain"]
  later = play_until(:seer, 0, it => it.stage is :hearing(_), from: saved_game(tab))
  expect later.stage is :left(_)
}

test "an older game that was finished stays as it ended" {
  tab = open_saved(departed)
  expect stores_shown(tab) == "6, 8, 1"
  expect tab.texts(css("#telling")) == ["A thin house, but a living one"]
  expect tab.count(css(".entries")) == 0 and tab.count(css(".procession")) == 1
  expect tab.texts(css(".layer li")) == [
    "Sweeping the Leopards' roof −1 standing each life",
    "Barley to the Aurochs, for their bricks −1 grain each life",
  ]
  tab.click("Found another house")
  expect tab.texts(css("#telling")) == ["A town with no streets"]
}

// This one was saved after there were hearings, and before memories said whose word was taken.
const third_life: Str = embed "testing/golden/third_life.json"

test "an older game at Kira's first matter loads as it was, and has its lines" {
  tab = open_saved(third_life)
  expect tab.texts(css("#telling")) == ["The empty basket"] and stores_shown(tab) == "6, 12, 11"
  expect tab.texts(css(".grave h3")) == ["Ama the first life", "Eshi the second life"]
  advice: List<Text> = [
    "“When the Leopards came with an empty basket, I filled it and asked nothing. The rains came, and the basket came back three times over.”",
    "So open your hand. Choose “Fill the basket and ask nothing”.",
  ]
  expect tab.texts(css(".grave blockquote, .verdict")) == advice + advice
  expect tab.texts(css(".whose-word")) == ["Ama urged it."]
  tab.click(css(".way-open"))
  expect tab.texts(css(".telling .whose-word")) == ["Ama and Eshi urged it."]
}

const fifth_life: Str = embed "testing/golden/fifth_life.json"

test "a game that was saved before saves were checked can be played to its end" {
  saga = json.try_decode<Saga>(fifth_life) else panic("it should be read")
  expect saga.lineage.forgotten() == [3] and saga.tally.settled == 18
  expect play_until(:seer, 0, _ => false, from: saga).stage is :left(_)
}

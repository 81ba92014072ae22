// One tab, with a save that can't be read, or storage that fills up and is freed.
import json
import test_tabs { BrowserTab, css, open_tab }
import ./rules/saga { Saga }
import ./testing/chronicle { chronicle_facing }
import ./testing/tabs { heading, open_as_dunu, open_game, open_saved, saved_game }

with test_tabs

test "a saved game that can't be read is explained, and a new one can be played" {
  tab = open_saved(`{"lineage": 7}`)
  expect tab.is_visible("Your saved game couldn't be read, so this is a new one.")
  tab.click("Climb down the ladder")
  expect tab.texts(css("#telling")) == ["The first wall"]
}

test "a saved game that no play could reach is treated as one that can't be read" {
  tab = open_saved(json.encode(Saga()).replace(`{"born":null}`, `"departed"`))
  expect tab.is_visible("Your saved game couldn't be read, so this is a new one.")
  expect tab.texts(css("#telling")) == ["A town with no streets"]
}

test "the game goes on when the browser won't save it" {
  tab = open_tab("/")
  tab.click("Climb down the ladder")
  tab.set_storage_full(true)
  tab.click(css(".way-closed"))
  expect tab.texts(css("#telling")) == ["It went well"]
  tab.click("Let the years pass")
  expect tab.count(css(".choice")) == 3
}

test "a house can be abandoned when the browser won't save it" {
  tab = open_as_dunu(:facing(:empty_basket))
  tab.set_storage_full(true)
  tab.click(css(".way-closed"))
  tab.click("Start over")
  tab.click("Abandon it")
  expect tab.texts(css("#telling")) == ["A town with no streets"]
}

pub const warning = "Your changes couldn't be saved on this device."

// At the third life's first matter, the hand is opened while storage is full.
pub fn with_an_unsaved_move(dismisses: Bool) -> BrowserTab {
  tab = open_game(chronicle_facing(3, :empty_basket))
  tab.set_storage_full(true)
  tab.click(css(".way-open"))
  expect heading(tab) == "It went badly" and tab.screen().contains(warning)
  if dismisses { tab.click("Dismiss") }
  tab.set_storage_full(false)
  tab
}

test "with no second tab, an unsaved move stands, and the next move saves the whole game" {
  tab = with_an_unsaved_move(each(true, false))
  tab.click("Let the years pass")
  next = heading(tab)
  expect not tab.screen().contains(warning)
  tab.reload()
  expect heading(tab) == next and tab.count(css(".choice")) == 3
  expect saved_game(tab).lineage.living.memories.map(memory => memory.way) == [:open]
}

test "a tab that couldn't save takes the place of a save that's gone or can't be read" {
  text = each<Str?>(none, "damaged")
  tab = with_an_unsaved_move(true)
  tab.store(:local, "saga", text)
  tab.click("Let the years pass")
  expect saved_game(tab).lineage.living.memories.map(memory => memory.way) == [:open]
  expect tab.stored(:local, "saga.unread") == text
}

// Several tabs, and storage that fills up and is freed.
import json
import test_tabs { BrowserTab, css, open_tab }
import ./fixtures { forget, open_game, saved_game }
import ./rules/chronicle { facing }

with test_tabs

const warning = "Your changes couldn't be saved on this device."

fn heading(tab: BrowserTab) -> Text { tab.texts(css("#telling"))[0] }

// At the third life's first matter, the hand is opened while storage is full.
fn with_an_unsaved_move(dismisses: Bool) -> BrowserTab {
  tab = open_game(facing(3, :empty_basket))
  tab.set_storage_full(true)
  tab.click(css(".way-open"))
  expect heading(tab) == "It went badly" and tab.screen().contains(warning)
  if dismisses { tab.click("Dismiss") }
  tab.set_storage_full(false)
  tab
}

test "a tab whose save failed catches up with a second tab, and saves from then on" {
  tab = with_an_unsaved_move(each(true, false))
  second = open_tab("/")
  expect heading(second) == "The empty basket"
  second.click(css(".way-closed"))
  second.close()
  if heading(tab) != "It went well" { tab.click("Let the years pass") }
  expect heading(tab) == "It went well" and not tab.screen().contains(warning)

  while not tab.is_visible("Life 5 of 8") {
    if tab.is_visible("Forget Ama") {
      forget(tab, "Ama")
    } else {
      tab.click(css(".actions .primary, .way-closed"))
    }
  }

  tab.reload()
  expect tab.is_visible("Life 5 of 8") and not tab.screen().contains("Ama")
  expect tab.stored_keys(:local) == ["saga"] and not json.encode(saved_game(tab)).contains("Ama")
}

test "with no second tab, an unsaved move stands, and the next move saves the whole game" {
  tab = with_an_unsaved_move(each(true, false))
  tab.click("Let the years pass")
  next = heading(tab)
  expect not tab.screen().contains(warning)
  tab.reload()
  expect heading(tab) == next and tab.count(css(".choice")) == 3
  expect saved_game(tab).lineage.living.memories.map(memory => memory.way) == [:open]
}

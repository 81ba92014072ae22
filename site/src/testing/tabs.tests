// Opening a game in a tab, and the steps and questions that many page tests share.
import json
import test_tabs { BrowserTab, css, open_tab }
import ../rules/saga { Saga }
import ../rules/stage { Stage }
import ../rules/stores { Stores }
import ./by_hand { as_dunu }
import ./players { at_death_of, play_out, play_until }

pub fn open_saved(text: Str) -> BrowserTab {
  tab = open_tab("/")
  tab.store(:local, "saga", text)
  tab.reload()
  tab
}

pub fn open_game(saga: Saga) -> BrowserTab { open_saved(json.encode(saga)) }

pub fn open_as_dunu(stage: Stage, stores: Stores = Stores {}) -> BrowserTab {
  open_game(as_dunu(stage, stores: stores))
}

pub fn forget(tab: BrowserTab, name: Str) {
  tab.click("Forget {name}")
  tab.click("Let the name go")
}

pub fn stores_shown(tab: BrowserTab) -> Text { tab.texts(css(".store b")).join(", ") }

pub fn saved_game(tab: BrowserTab) -> Saga {
  json.try_decode<Saga>(tab.stored(:local, "saga") else "") else panic("a game should be saved")
}

// One game for each screen that has buttons of its own.
pub fn every_screen() -> List<Saga> {
  [
    Saga(),
    as_dunu(:facing(:empty_basket)),
    play_until(:seer, 0, saga => saga.stage is :settled(..)),
    play_until(:seer, 0, saga => saga.stage is :hearing(_)),
    play_until(:seer, 0, saga => saga.stage is :heard(..)),
    at_death_of(1),
    at_death_of(4),
    at_death_of(8),
    play_out(:seer, 0),
    play_out(:fool, 0),
  ]
}

pub fn heading(tab: BrowserTab) -> Text { tab.texts(css("#telling"))[0] }

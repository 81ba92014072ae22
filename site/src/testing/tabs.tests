// Opening a game in a tab, and the steps and questions that many page tests share.
import json
import test_tabs { BrowserTab, css, open_tab }
import ../rules/saga { Saga }
import ../rules/stage { Stage }
import ../rules/stores { Stores }
import ./by_hand { as_dunu }

pub fn open_saved(text: Str) -> BrowserTab {
  tab = open_tab("/")
  tab.store(:local, "saga", text)
  tab.reload()
  tab
}

pub fn open_game(saga: Saga) -> BrowserTab { open_saved(json.encode(saga)) }

pub fn open_as_dunu(stage: Stage, stores: Stores = Stores {}) -> BrowserTab {
  open_game(as_dunu(stage, stores: stores))
}

pub fn forget(tab: BrowserTab, name: Str) {
  tab.click("Forget {name}")
  tab.click("Let the name go")
}

pub fn stores_shown(tab: BrowserTab) -> Text { tab.texts(css(".store b")).join(", ") }

pub fn saved_game(tab: BrowserTab) -> Saga {
  json.try_decode<Saga>(tab.stored(:local, "saga") else "") else panic("a game should be saved")
}

// Several tabs, and storage that fills up and is freed.
import json
import random
import test_tabs { BrowserTab, css, open_tab }
import ./testing/by_hand { as_dunu, hardest }
import ./testing/chronicle { chronicle_facing }
import ./testing/players { play_until }
import ./testing/tabs { forget, open_game, saved_game }

with test_tabs

const warning = "Your changes couldn't be saved on this device."

fn heading(tab: BrowserTab) -> Text { tab.texts(css("#telling"))[0] }

// At the third life's first matter, the hand is opened while storage is full.
fn with_an_unsaved_move(dismisses: Bool) -> BrowserTab {
  tab = open_game(chronicle_facing(3, :empty_basket))
  tab.set_storage_full(true)
  tab.click(css(".way-open"))
  expect heading(tab) == "It went badly" and tab.screen().contains(warning)
  if dismisses { tab.click("Dismiss") }
  tab.set_storage_full(false)
  tab
}

test "a tab whose save failed catches up with a second tab, and saves from then on" {
  tab = with_an_unsaved_move(each(true, false))
  second = open_tab("/")
  expect heading(second) == "The empty basket"
  second.click(css(".way-closed"))
  second.close()
  if heading(tab) != "It went well" { tab.click("Let the years pass") }
  expect heading(tab) == "It went well" and not tab.screen().contains(warning)

  while not tab.is_visible("Life 5 of 8") {
    if tab.is_visible("Forget Ama") {
      forget(tab, "Ama")
    } else {
      tab.click(css(".actions .primary, .way-closed"))
    }
  }

  tab.reload()
  expect tab.is_visible("Life 5 of 8") and not tab.screen().contains("Ama")
  expect tab.stored_keys(:local) == ["saga"] and not json.encode(saved_game(tab)).contains("Ama")
}

test "with no second tab, an unsaved move stands, and the next move saves the whole game" {
  tab = with_an_unsaved_move(each(true, false))
  tab.click("Let the years pass")
  next = heading(tab)
  expect not tab.screen().contains(warning)
  tab.reload()
  expect heading(tab) == next and tab.count(css(".choice")) == 3
  expect saved_game(tab).lineage.living.memories.map(memory => memory.way) == [:open]
}

test "a tab that couldn't save catches up as soon as it hears, and warns if it fails again" {
  tab = with_an_unsaved_move(true)
  open_tab("/").click(css(".way-closed"))
  expect heading(tab) == "It went well" and not tab.screen().contains(warning)
  tab.set_storage_full(true)
  tab.click("Let the years pass")
  expect tab.screen().contains(warning)
}

test "a tab that couldn't save takes the place of a save that's gone or can't be read" {
  text = each<Str?>(none, "damaged")
  tab = with_an_unsaved_move(true)
  tab.store(:local, "saga", text)
  tab.click("Let the years pass")
  expect saved_game(tab).lineage.living.memories.map(memory => memory.way) == [:open]
  expect tab.stored(:local, "saga.unread") == text
}

// What comes before a move. The two tabs miss an `unheard` one, as they would if they were frozen.
type Event = nothing | dismissal | unheard_save | clearing | unheard_clearing

fn stored(tab: BrowserTab) -> Text? { tab.stored(:local, "saga") }

fn shown(tab: BrowserTab) -> List<Text> { tab.texts(css(".stores, main")) }

// What a reload of `tab` would show. `mirror` is in another browser.
fn shown_on_reload(tab: BrowserTab, mirror: BrowserTab) -> List<Text> {
  mirror.store(:local, "saga", stored(tab))
  shown(mirror)
}

const first_move = ".actions .primary, .choice:first-of-type, .grave:first-child .forget"

test "with room a move is saved, unless its tab is behind and catches up" {
  set_time_limit(120s)
  var rng = random.new(each(0..6))
  tabs = [open_game(as_dunu(:dead(hardest))), open_tab("/")]
  mirror = open_tab("/", browser: "mirror")

  // What was in storage when each tab last showed the saved game.
  var known = tabs.map(stored)
  for turn in 1..=25 {
    (place, is_full, starts_over) = (rng.below(2), rng.below(2) == 0, rng.below(8) == 0)
    tab = tabs[place]
    tab.set_storage_full(false)
    match if rng.below(2) == 0 { Event.nothing } else { Event.all[rng.below(Event.all.size)] } {
      :nothing => {}
      :dismissal => if tab.is_visible("Dismiss") { tab.click("Dismiss") }
      :unheard_save => {
        newer = play_until(:seer, 0, saga => saga.tally.settled == turn)
        tab.store(:local, "saga", json.encode(newer), is_heard: false)
      }
      :clearing => tab.store(:local, "saga", none)
      :unheard_clearing => tab.store(:local, "saga", none, is_heard: false)
    }

    (before, was_shown, was_saved) = (stored(tab), shown(tab), shown_on_reload(tab, mirror))
    if was_shown == was_saved { known[place] = before }
    tab.set_storage_full(is_full)
    tab.click(if starts_over { "Start over" } else { css(first_move) })
    if tab.count(css("dialog .danger")) > 0 { tab.click(css("dialog .danger")) }
    if before is not none and before != known[place] {
      expect stored(tab) == before and shown(tab) == was_saved
    } else if before is not none and not starts_over {
      expect shown(tab) != was_shown
    }

    is_saved = shown(tab) == shown_on_reload(tab, mirror)
    expect is_full or (is_saved and not tab.screen().contains(warning))
    if is_saved { known[place] = stored(tab) }
  }
}

test "a tab that couldn't save puts the focus on the game that it catches up with" {
  tab = with_an_unsaved_move(true)
  tab.focus("How to play")
  tab.store(:local, "saga", json.encode(chronicle_facing(2, :two_suitors)))
  expect heading(tab) == "The silent brother" and tab.is_focused(css("#telling"))
}

// Two tabs that share one saved game, and what happens when one of them falls behind.
import json
import random
import test_tabs { BrowserTab, css, open_tab }
import ./rules/saga { Saga }
import ./saving { warning, with_an_unsaved_move }
import ./testing/by_hand { as_dunu, hardest }
import ./testing/chronicle { chronicle_facing }
import ./testing/players { at_death_of, at_matter, play_out, play_until }
import ./testing/tabs { every_screen, forget, heading, open_as_dunu, open_game, saved_game }

with test_tabs

test "a reload comes back to the same matter, and a second tab follows along" {
  tab = open_tab("/")
  tab.click("Climb down the ladder")
  tab.reload()
  expect tab.texts(css("#telling")) == ["The first wall"]
  other = open_tab("/")
  other.click(css(".way-closed"))
  expect tab.texts(css("#telling")) == ["It went well"]
}

test "when another tab has played on to a later matter, only those who are left speak" {
  tab = open_as_dunu(:facing(:empty_basket))
  later = at_matter(29)
  tab.store(:local, "saga", json.encode(later))
  speakers = tab.texts(css(".whisper")).map(whisper => copy whisper.cut(' ').0)
  expect speakers.sorted() == later.lineage.ancestors.map(ancestor => ancestor.name).sorted()
}

// Saves a game as another tab would, while this one is frozen and doesn't hear of it.
fn save_unheard(tab: BrowserTab, saga: Saga) {
  tab.store(:local, "saga", json.encode(saga), is_heard: false)
}

test "a choice in a tab that has fallen behind doesn't settle the next matter" {
  tab = open_game(at_matter(1))
  newer = at_matter(2)
  :facing(next) = newer.stage else panic("a matter should be waiting")
  save_unheard(tab, newer)
  expect tab.texts(css("#telling")) == ["The first wall"]
  tab.click(css(".way-open"))
  expect tab.stored(:local, "saga") == json.encode(newer)
  expect tab.texts(css("#telling")) == [next.story.title]

  // Now that it has caught up, its moves count again.
  tab.click(css(".way-open"))
  expect tab.is_visible("Let the years pass")
}

test "a tab that has fallen behind forgets nobody at a later funeral" {
  shown = at_death_of(4)
  var newer = copy shown
  expect newer.play(:bury(2), 0)
  newer = play_until(:seer, 0, saga => saga.stage is :dead(_), from: newer)
  tab = open_game(shown)
  save_unheard(tab, newer)
  forget(tab, "Ama")
  expect tab.stored(:local, "saga") == json.encode(newer)
  expect tab.texts(css("#telling")) == ["{newer.lineage.living.name} has died"]
}

test "an ending that's left open doesn't wipe out a house that was founded since" {
  tab = open_game(play_out(each(:seer, :fool), 0))
  newer = at_matter(6)
  save_unheard(tab, newer)
  tab.click("Found another house")
  expect tab.stored(:local, "saga") == json.encode(newer)
  expect tab.texts(css(".almanac .kicker")) == ["Life 2 of 8"]
}

test "an ending that's left open doesn't wipe out a later one" {
  tab = open_game(play_out(:fool, 0))
  newer = play_out(:seer, 0)
  save_unheard(tab, newer)
  tab.click("Found another house")
  expect tab.stored(:local, "saga") == json.encode(newer)
  expect tab.texts(css(".telling .kicker")) == ["The house has lasted"]
}

test "starting over in a tab that has fallen behind doesn't abandon a house that it never showed" {
  tab = open_tab("/")
  newer = at_matter(26)
  save_unheard(tab, newer)
  tab.click("Start over")
  tab.click("Abandon it")
  expect tab.stored(:local, "saga") == json.encode(newer)
  expect tab.texts(css(".almanac .kicker")) == ["Life 7 of 8"]

  // Now that it has shown the house, it can abandon it.
  tab.click("Start over")
  tab.click("Abandon it")
  expect tab.stored(:local, "saga") == json.encode(Saga())
}

// The screen writes a button as [Its name], or as [Its name: its text] where those differ.
fn buttons_of(tab: BrowserTab) -> List<Text> {
  tab.screen().split('[').list()[1..].map(rest => copy rest.cut(']').0.cut(':').0)
}

test "no button changes a game that its tab wasn't showing when it was pressed" {
  set_time_limit(120s)
  screens = every_screen()
  shown = screens[each(0..screens.size)]
  tab = open_game(shown)
  buttons = buttons_of(tab)
  expect buttons.size >= 3
  for button in buttons {
    for newer in screens.filter(saga => saga != shown) {
      tab.press("escape")
      tab.store(:local, "saga", json.encode(shown))
      save_unheard(tab, newer)
      tab.click(button)
      if tab.count(css("dialog .danger")) > 0 { tab.click(css("dialog .danger")) }
      expect tab.stored(:local, "saga") == json.encode(newer)
    }
  }
}

test "a yes counts only for the game that the question was about" {
  tab = open_game(at_death_of(4))
  tab.click(each("Start over", "Forget Ama"))
  newer = each(at_death_of(5), at_matter(6), play_out(:seer, 0))
  tab.store(:local, "saga", json.encode(newer), is_heard: each(true, false))
  tab.click(css("dialog .danger"))
  expect tab.stored(:local, "saga") == json.encode(newer)
}

test "an answer that another tab has overtaken forgets nobody" {
  tab = open_as_dunu(:dead(hardest))
  tab.click("Forget Ama")
  other = open_tab("/")
  forget(other, "Besh")
  other.click("Climb down the ladder")
  for _ in 0..4 {
    other.click(css(".way-joined"))
    other.click("Let the years pass")
  }

  other.click(css(".answer-end"))
  other.click("See the caller off")
  expect other.is_visible("Forget Ama")
  tab.click("Let the name go")
  expect other.is_visible("Forget Ama")
}

test "a tab whose save failed catches up with a second tab, and saves from then on" {
  tab = with_an_unsaved_move(each(true, false))
  second = open_tab("/")
  expect heading(second) == "The empty basket"
  second.click(css(".way-closed"))
  second.close()
  if heading(tab) != "It went well" { tab.click("Let the years pass") }
  expect heading(tab) == "It went well" and not tab.screen().contains(warning)

  while not tab.is_visible("Life 5 of 8") {
    if tab.is_visible("Forget Ama") {
      forget(tab, "Ama")
    } else {
      tab.click(css(".actions .primary, .way-closed"))
    }
  }

  tab.reload()
  expect tab.is_visible("Life 5 of 8") and not tab.screen().contains("Ama")
  expect tab.stored_keys(:local) == ["saga"] and not json.encode(saved_game(tab)).contains("Ama")
}

test "a tab that couldn't save catches up as soon as it hears, and warns if it fails again" {
  tab = with_an_unsaved_move(true)
  open_tab("/").click(css(".way-closed"))
  expect heading(tab) == "It went well" and not tab.screen().contains(warning)
  tab.set_storage_full(true)
  tab.click("Let the years pass")
  expect tab.screen().contains(warning)
}

test "a tab that couldn't save puts the focus on the game that it catches up with" {
  tab = with_an_unsaved_move(true)
  tab.focus("How to play")
  tab.store(:local, "saga", json.encode(chronicle_facing(2, :two_suitors)))
  expect heading(tab) == "The silent brother" and tab.is_focused(css("#telling"))
}

// What comes before a move. The two tabs miss an `unheard` one, as they would if they were frozen.
type Event = nothing | dismissal | unheard_save | clearing | unheard_clearing

fn stored(tab: BrowserTab) -> Text? { tab.stored(:local, "saga") }

fn shown(tab: BrowserTab) -> List<Text> { tab.texts(css(".stores, main")) }

// What a reload of `tab` would show. `mirror` is in another browser.
fn shown_on_reload(tab: BrowserTab, mirror: BrowserTab) -> List<Text> {
  mirror.store(:local, "saga", stored(tab))
  shown(mirror)
}

const first_move = ".actions .primary, .choice:first-of-type, .grave:first-child .forget"

test "with room a move is saved, unless its tab is behind and catches up" {
  set_time_limit(120s)
  var rng = random.new(each(0..6))
  tabs = [open_game(as_dunu(:dead(hardest))), open_tab("/")]
  mirror = open_tab("/", browser: "mirror")

  // What was in storage when each tab last showed the saved game.
  var known = tabs.map(stored)
  for turn in 1..=25 {
    (place, is_full, starts_over) = (rng.below(2), rng.below(2) == 0, rng.below(8) == 0)
    tab = tabs[place]
    tab.set_storage_full(false)
    match if rng.below(2) == 0 { Event.nothing } else { Event.all[rng.below(Event.all.size)] } {
      :nothing => {}
      :dismissal => if tab.is_visible("Dismiss") { tab.click("Dismiss") }
      :unheard_save => {
        newer = play_until(:seer, 0, saga => saga.tally.settled == turn)
        save_unheard(tab, newer)
      }
      :clearing => tab.store(:local, "saga", none)
      :unheard_clearing => tab.store(:local, "saga", none, is_heard: false)
    }

    (before, was_shown, was_saved) = (stored(tab), shown(tab), shown_on_reload(tab, mirror))
    if was_shown == was_saved { known[place] = before }
    tab.set_storage_full(is_full)
    tab.click(if starts_over { "Start over" } else { css(first_move) })
    if tab.count(css("dialog .danger")) > 0 { tab.click(css("dialog .danger")) }
    if before is not none and before != known[place] {
      expect stored(tab) == before and shown(tab) == was_saved
    } else if before is not none and not starts_over {
      expect shown(tab) != was_shown
    }

    is_saved = shown(tab) == shown_on_reload(tab, mirror)
    expect is_full or (is_saved and not tab.screen().contains(warning))
    if is_saved { known[place] = stored(tab) }
  }
}

import json
import test_tabs { BrowserTab, css, open_tab }
import ./rules/lineage { Life }
import ./rules/names { longest_name }
import ./rules/saga { Saga }
import ./rules/stores { Stores }
import ./testing/by_hand { as_dunu, hardest, life_ending }
import ./testing/drafts { draft_of }
import ./testing/players { at_death_of, at_matter, play_out, play_until }
import ./testing/tabs { forget, open_as_dunu, open_game, open_saved }

with test_tabs

test "the first wall is built, paid for and judged" {
  tab = open_tab("/")
  expect tab.texts(css(".store")) == ["Grain 6", "Kin 8", "Standing 6"]
  tab.type("Your name", "Tula")
  tab.click("Climb down the ladder")
  expect tab.texts(css(".telling .kicker")) == ["Tula, aged 16 · Walls · 2 standing at stake"]
  expect tab.texts(css(".way-joined .terms")) == ["An oath: +3 grain now, −1 grain each later life"]
  tab.click(css(".way-open"))
  expect tab.texts(css("#telling")) == ["It went badly"]
  expect tab.texts(css(".why strong")) == ["the town had room to spare"]
  expect tab.texts(css(".entries li"))
    == ["It went badly −2 standing", "Feeding the builders −2 grain"]
  expect tab.texts(css(".store")) == ["Grain 4", "Kin 8", "Standing 4"]
}

test "a reload comes back to the same matter, and a second tab follows along" {
  tab = open_tab("/")
  tab.click("Climb down the ladder")
  tab.reload()
  expect tab.texts(css("#telling")) == ["The first wall"]
  other = open_tab("/")
  other.click(css(".way-closed"))
  expect tab.texts(css("#telling")) == ["It went well"]
}

// Saves a game as another tab would, while this one is frozen and doesn't hear of it.
fn save_unheard(tab: BrowserTab, saga: Saga) {
  tab.store(:local, "saga", json.encode(saga), is_heard: false)
}

test "a choice in a tab that has fallen behind doesn't settle the next matter" {
  tab = open_game(at_matter(1))
  newer = at_matter(2)
  :facing(next) = newer.stage else panic("a matter should be waiting")
  save_unheard(tab, newer)
  expect tab.texts(css("#telling")) == ["The first wall"]
  tab.click(css(".way-open"))
  expect tab.stored(:local, "saga") == json.encode(newer)
  expect tab.texts(css("#telling")) == [next.story.title]

  // Now that it has caught up, its moves count again.
  tab.click(css(".way-open"))
  expect tab.is_visible("Let the years pass")
}

test "a tab that has fallen behind forgets nobody at a later funeral" {
  shown = at_death_of(4)
  var newer = copy shown
  expect newer.play(:bury(2), 0)
  newer = play_until(:seer, 0, saga => saga.stage is :dead(_), from: newer)
  tab = open_game(shown)
  save_unheard(tab, newer)
  forget(tab, "Ama")
  expect tab.stored(:local, "saga") == json.encode(newer)
  expect tab.texts(css("#telling")) == ["{newer.lineage.living.name} has died"]
}

test "an ending that's left open doesn't wipe out a house that was founded since" {
  tab = open_game(play_out(each(:seer, :fool), 0))
  newer = at_matter(6)
  save_unheard(tab, newer)
  tab.click("Found another house")
  expect tab.stored(:local, "saga") == json.encode(newer)
  expect tab.texts(css(".almanac .kicker")) == ["Life 2 of 8"]
}

test "an ending that's left open doesn't wipe out a later one" {
  tab = open_game(play_out(:fool, 0))
  newer = play_out(:seer, 0)
  save_unheard(tab, newer)
  tab.click("Found another house")
  expect tab.stored(:local, "saga") == json.encode(newer)
  expect tab.texts(css(".telling .kicker")) == ["The house has lasted"]
}

test "starting over in a tab that has fallen behind doesn't abandon a house that it never showed" {
  tab = open_tab("/")
  newer = at_matter(26)
  save_unheard(tab, newer)
  tab.click("Start over")
  tab.click("Abandon it")
  expect tab.stored(:local, "saga") == json.encode(newer)
  expect tab.texts(css(".almanac .kicker")) == ["Life 7 of 8"]

  // Now that it has shown the house, it can abandon it.
  tab.click("Start over")
  tab.click("Abandon it")
  expect tab.stored(:local, "saga") == json.encode(Saga())
}

// One game for each screen that has buttons of its own.
fn every_screen() -> List<Saga> {
  [
    Saga(),
    as_dunu(:facing(:empty_basket)),
    play_until(:seer, 0, saga => saga.stage is :settled(..)),
    play_until(:seer, 0, saga => saga.stage is :hearing(_)),
    play_until(:seer, 0, saga => saga.stage is :heard(..)),
    at_death_of(1),
    at_death_of(4),
    at_death_of(8),
    play_out(:seer, 0),
    play_out(:fool, 0),
  ]
}

// The screen writes a button as [Its name], or as [Its name: its text] where those differ.
fn buttons_of(tab: BrowserTab) -> List<Text> {
  tab.screen().split('[').list()[1..].map(rest => copy rest.cut(']').0.cut(':').0)
}

test "no button changes a game that its tab wasn't showing when it was pressed" {
  set_time_limit(120s)
  screens = every_screen()
  shown = screens[each(0..screens.size)]
  tab = open_game(shown)
  buttons = buttons_of(tab)
  expect buttons.size >= 3
  for button in buttons {
    for newer in screens.filter(saga => saga != shown) {
      tab.press("escape")
      tab.store(:local, "saga", json.encode(shown))
      save_unheard(tab, newer)
      tab.click(button)
      if tab.count(css("dialog .danger")) > 0 { tab.click(css("dialog .danger")) }
      expect tab.stored(:local, "saga") == json.encode(newer)
    }
  }
}

test "a yes counts only for the game that the question was about" {
  tab = open_game(at_death_of(4))
  tab.click(each("Start over", "Forget Ama"))
  newer = each(at_death_of(5), at_matter(6), play_out(:seer, 0))
  tab.store(:local, "saga", json.encode(newer), is_heard: each(true, false))
  tab.click(css("dialog .danger"))
  expect tab.stored(:local, "saga") == json.encode(newer)
}

test "each move puts the focus on what happened next" {
  tab = open_tab("/")
  tab.click("Climb down the ladder")
  expect tab.is_focused(css("#telling"))
  tab.click(css(".way-closed"))
  expect tab.is_focused(css("#telling"))
}

test "the help opens and closes without losing a half-typed name" {
  tab = open_tab("/")
  tab.type("Your name", "Tu")
  tab.click("How to play")
  expect tab.is_visible("The times decide")
  tab.press("escape")
  expect not tab.is_visible("The times decide")
  expect tab.value("Your name") == "Tu"
}

test "the help explains hearings, with their prices" {
  tab = open_tab("/")
  tab.click("How to play")
  expect tab.is_visible("Hearings") and tab.is_visible("Leaving")
  expect tab.texts(css(".prices li")) == [
    "Paying an oath costs 2 of its store with a witness, and 6 without.",
    "Putting it off costs 3 standing either way.",
    "Keeping a wall is free with a witness, and costs 3 grain without.",
    "Giving it up brings 3 grain with a witness, and nothing without.",
  ]
}

test "starting over asks first" {
  tab = open_as_dunu(:facing(:empty_basket))
  tab.click("Start over")
  tab.click("Stay")
  expect tab.count(css(".grave")) == 3
  tab.click("Start over")
  tab.click("Abandon it")
  expect tab.count(css(".grave")) == 0 and tab.value("Your name") == "Ama"
}

test "a saved game that can't be read is explained, and a new one can be played" {
  tab = open_saved(`{"lineage": 7}`)
  expect tab.is_visible("Your saved game couldn't be read, so this is a new one.")
  tab.click("Climb down the ladder")
  expect tab.texts(css("#telling")) == ["The first wall"]
}

test "a saved game that no play could reach is treated as one that can't be read" {
  tab = open_saved(json.encode(Saga()).replace(`{"born":null}`, `"departed"`))
  expect tab.is_visible("Your saved game couldn't be read, so this is a new one.")
  expect tab.texts(css("#telling")) == ["A town with no streets"]
}

test "the game goes on when the browser won't save it" {
  tab = open_tab("/")
  tab.click("Climb down the ladder")
  tab.set_storage_full(true)
  tab.click(css(".way-closed"))
  expect tab.texts(css("#telling")) == ["It went well"]
  tab.click("Let the years pass")
  expect tab.count(css(".choice")) == 3
}

test "a house can be abandoned when the browser won't save it" {
  tab = open_as_dunu(:facing(:empty_basket))
  tab.set_storage_full(true)
  tab.click(css(".way-closed"))
  tab.click("Start over")
  tab.click("Abandon it")
  expect tab.texts(css("#telling")) == ["A town with no streets"]
}

test "a double click doesn't skip the outcome" {
  tab = open_tab("/")
  tab.click("Climb down the ladder")
  tab.double_click(css(".way-joined"))
  expect tab.texts(css("#telling")) == ["It went well"]
  tab.double_click("Let the years pass")
  expect tab.count(css(".choice")) == 3
}

test "nothing runs off the side of a phone" {
  tab = open_game(
    each(as_dunu(:facing(:empty_basket)), as_dunu(:dead(hardest)), play_out(:seer, 0))
  )
  tab.resize(360, 740)
  expect not tab.overflows_horizontally(css("html"))
}

test "a phone repeats the title above the choices, and a wide window doesn't" {
  (saga, title) = each(
    (as_dunu(:facing(:empty_basket)), "The empty basket"),
    (life_ending(5, [1, 3, 4], [(1, :brick_debt)], Stores {}), "The count of the bricks"),
  )
  tab = open_game(saga)
  tab.resize(360, 740)
  expect tab.texts(css(".choices > :first-child")) == [title]
  expect tab.is_visible(css(".reminder"))
  tab.resize(1280, 800)
  expect not tab.is_visible(css(".reminder"))
}

test "the funeral of someone with a wide name fits a phone" {
  tab = open_saved(json.encode(at_death_of(1)).replace("Ama", "WWWWWWWWWWWW"))
  tab.resize(360, 740)
  expect not tab.overflows_horizontally(css("html"))
}

fn with_every_name(saga: Saga, name: Str) -> Text {
  var draft = draft_of(saga)
  draft.lineage.living.name = name
  for edit ancestor in draft.lineage.ancestors { ancestor.name = name }
  json.encode(draft)
}

test "every screen fits a narrow window, however wide the names are" {
  set_time_limit(120s)
  tab = open_tab("/")
  for width in [320, 901] {
    tab.resize(width, 740)
    for saga in every_screen() {
      for letter in ["W", "⸻"] {
        tab.store(:local, "saga", with_every_name(saga, letter.repeat(longest_name)))
        expect tab.count(css(".alert")) == 0
        if tab.count(css(".forget")) > 0 { tab.click(css(".grave:first-child .forget")) }
        expect not tab.overflows_horizontally(css("html, .telling, .grave, button, dialog"))
        tab.press("escape")
      }
    }
  }
}

test "random steps never break the page" {
  set_time_limit(120s)
  tab = open_as_dunu(:dead(hardest))
  tab.run_random_steps(150)
  expect tab.count(css("#telling")) == 1 and tab.count(css(".grave")) <= 3
}

test "a new life is told how the times have turned" {
  tab = open_as_dunu(:dead(hardest))
  forget(tab, "Besh")
  expect tab.texts(css("#telling")) == ["A new house on the old walls"]
  expect tab.texts(css(".telling strong")) == ["The travelers have stopped coming."]
}

test "a gain that the house can't hold is shown as lost" {
  tab = open_as_dunu(:facing(:empty_basket), stores: Stores { grain: 11 })
  tab.click(css(".way-closed"))
  expect tab.texts(css(".entries li"))
    == ["It went well +2 grain", "More than the house can hold −1 grain"]
  expect tab.texts(css(".store"))[0] == "Grain 12"
}

test "an oath shows its terms, is named as what will outlast you, and moves the gauges" {
  tab = open_as_dunu(:facing(:spoiled_seed), stores: Stores { grain: 4, kin: 3, standing: 12 })
  expect tab.texts(css(".telling .kicker")) == ["Dunu, aged 23 · Grain · 2 grain at stake"]
  tab.click(css(".way-joined"))
  expect tab.texts(css(".telling .kicker")) == ["Dunu, aged 23 · Weevils in the seed"]
  expect tab.texts(css(".left-behind strong")) == ["First sheaves to the Aurochs"]
  expect tab.texts(css(".entries li"))
    == ["It went well +2 grain", "In return for the oath +3 grain"]
  for place, width in ["75%", "25%", "100%"] {
    style = tab.attribute(css(".store:nth-child({place + 1}) .gauge span"), "style") else ""
    expect style.contains(" {width}")
  }
}

test "a choice says when its wall or oath will be heard, or that leaving settles it" {
  tab = open_game(at_matter(1))
  expect tab.texts(css(".choice .outlook")) == List.filled(3, "To be heard in the fifth life")

  fourth = as_dunu(:facing(:spoiled_seed))
  tab.store(:local, "saga", json.encode(fourth))
  expect tab.texts(css(".choice .outlook")) == ["To be heard in the eighth life"]

  var fifth = draft_of(as_dunu(:dead(hardest)))
  fifth.lineage.ancestors = fifth.lineage.ancestors[1..] + [fifth.lineage.living]
  fifth.lineage.living = Life { number: 5, name: "Eshi", times: hardest }
  fifth.stage = fourth.stage
  tab.store(:local, "saga", json.encode(fifth))
  expect tab.texts(css(".choice .outlook")) == ["To be settled on leaving"]
}

test "a funeral lists the life that has just ended" {
  tab = open_as_dunu(:dead(hardest))
  expect tab.texts(css(".telling .lessons li")) == [
    "The painter of cranes: Joined hands went well Ama urged it.",
    "Herders at the town's edge: Closed hand went well",
    "She has come home: Open hand went well Ama and Besh urged it.",
    "The low field: Joined hands went badly",
  ]
}

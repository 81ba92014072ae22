// The page fits its window. The scripts in test/ measure each word, and try larger text.
import json
import test_tabs { css, open_tab }
import ./rules/names { longest_name }
import ./rules/saga { Saga }
import ./rules/stores { Stores }
import ./testing/by_hand { as_dunu, hardest, life_ending }
import ./testing/drafts { draft_of }
import ./testing/players { at_death_of, play_out }
import ./testing/tabs { every_screen, open_game, open_saved }

with test_tabs

test "nothing runs off the side of a phone" {
  tab = open_game(
    each(as_dunu(:facing(:empty_basket)), as_dunu(:dead(hardest)), play_out(:seer, 0))
  )
  tab.resize(360, 740)
  expect not tab.overflows_horizontally(css("html"))
}

test "a phone repeats the title above the choices, and a wide window doesn't" {
  (saga, title) = each(
    (as_dunu(:facing(:empty_basket)), "The empty basket"),
    (life_ending(5, [1, 3, 4], [(1, :brick_debt)], Stores {}), "The count of the bricks"),
  )
  tab = open_game(saga)
  tab.resize(360, 740)
  expect tab.texts(css(".choices > :first-child")) == [title]
  expect tab.is_visible(css(".reminder"))
  tab.resize(1280, 800)
  expect not tab.is_visible(css(".reminder"))
}

test "the funeral of someone with a wide name fits a phone" {
  tab = open_saved(json.encode(at_death_of(1)).replace("Ama", "WWWWWWWWWWWW"))
  tab.resize(360, 740)
  expect not tab.overflows_horizontally(css("html"))
}

fn with_every_name(saga: Saga, name: Str) -> Text {
  var draft = draft_of(saga)
  draft.lineage.living.name = name
  for edit ancestor in draft.lineage.ancestors { ancestor.name = name }
  json.encode(draft)
}

test "every screen fits a narrow window, however wide the names are" {
  set_time_limit(120s)
  tab = open_tab("/")
  for width in [320, 901] {
    tab.resize(width, 740)
    for saga in every_screen() {
      for letter in ["W", "⸻"] {
        tab.store(:local, "saga", with_every_name(saga, letter.repeat(longest_name)))
        expect tab.count(css(".alert")) == 0
        if tab.count(css(".forget")) > 0 { tab.click(css(".grave:first-child .forget")) }
        expect not tab.overflows_horizontally(css("html, .telling, .grave, button, dialog"))
        tab.press("escape")
      }
    }
  }
}

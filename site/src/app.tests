// The page as a whole. What each part of it shows is tested beside its view.
import test_tabs { BrowserTab, css, open_tab }
import ./rules/matter { Matter }
import ./rules/story { Way }
import ./testing/by_hand { hardest }
import ./testing/tabs { forget, heading, open_as_dunu, stores_shown }

with test_tabs

test "the first moves go as README.md shows them" {
  tab = open_tab("/")
  expect stores_shown(tab) == "6, 8, 6" and tab.value("Your name") == "Ama"
  expect tab.texts(css(".almanac li")) == ["Wet years", "Room to build", "Busy paths"]
  tab.click("Climb down the ladder")
  expect heading(tab) == "The first wall"
  tab.click(css(".choice", showing: "Build a thick wall that's all your own"))
  expect heading(tab) == "It went well" and stores_shown(tab) == "4, 8, 8"
  expect tab.texts(css(".why strong")) == ["the town had room to spare"]
  expect tab.texts(css(".entries li"))
    == ["It went well +2 standing", "Feeding the builders −2 grain"]
  for _ in 0..3 {
    tab.click("Let the years pass")
    tab.click(css(".way-open"))
  }

  tab.click("Let the years pass")
  tab.click("Bury Ama under the floor")
  tab.click("Climb down the ladder")
  expect tab.texts(css(".grave.speaking h3")) == ["Ama the first life"]
}

test "the first wall is built, paid for and judged" {
  tab = open_tab("/")
  expect tab.texts(css(".store")) == ["Grain 6", "Kin 8", "Standing 6"]
  tab.type("Your name", "Tula")
  tab.click("Climb down the ladder")
  expect tab.texts(css(".telling .kicker")) == ["Tula, aged 16 · Walls · 2 standing at stake"]
  expect tab.texts(css(".way-joined .terms")) == ["An oath: +3 grain now, −1 grain each later life"]
  tab.click(css(".way-open"))
  expect tab.texts(css("#telling")) == ["It went badly"]
  expect tab.texts(css(".why strong")) == ["the town had room to spare"]
  expect tab.texts(css(".entries li"))
    == ["It went badly −2 standing", "Feeding the builders −2 grain"]
  expect tab.texts(css(".store")) == ["Grain 4", "Kin 8", "Standing 4"]
}

test "each move puts the focus on what happened next" {
  tab = open_tab("/")
  tab.click("Climb down the ladder")
  expect tab.is_focused(css("#telling"))
  tab.click(css(".way-closed"))
  expect tab.is_focused(css("#telling"))
}

test "a double click doesn't skip the outcome" {
  tab = open_tab("/")
  tab.click("Climb down the ladder")
  tab.double_click(css(".way-joined"))
  expect tab.texts(css("#telling")) == ["It went well"]
  tab.double_click("Let the years pass")
  expect tab.count(css(".choice")) == 3
}

test "random steps never break the page" {
  set_time_limit(120s)
  tab = open_as_dunu(:dead(hardest))
  tab.run_random_steps(150)
  expect tab.count(css("#telling")) == 1 and tab.count(css(".grave")) <= 3
}

// Reads the matter and the times from the page, and makes a choice that goes well in them.
fn choose_well(tab: BrowserTab) {
  title = tab.texts(css("#telling"))[0]
  matter = Matter.all.first_where(it => it.story.title == title) else panic("no matter is shown")
  signs = tab.texts(css(".almanac li"))
  way = Way.all.first_where(it => signs.has(matter.story.choice(it).needs.title))
    else panic("nothing goes well")
  tab.click(css(".way-{way.name}"))
}

test "eight lives are played to the end, and the founder is remembered through them all" {
  tab = open_tab("/")
  for life in 1..=8 {
    expect tab.texts(css(".almanac .kicker")) == ["Life {life} of 8"]
    tab.type("Your name", "Life {life}")
    tab.click("Climb down the ladder")
    for _ in 0..4 {
      expect tab.count(css(".verdict")) == min(life - 1, 3)
      choose_well(tab)
      tab.click("Let the years pass")
    }

    while tab.count(css(".answer")) > 0 {
      tab.click(css(".answer:first-of-type"))
      tab.click("See the caller off")
    }

    if life <= 3 {
      tab.click("Bury Life {life} under the floor")
    } else {
      forget(tab, "Life {life - 2}")
    }
  }

  expect tab.texts(css(".telling strong")) == ["Life 1, Life 7, Life 8"]
  expect tab.texts(css(".tally dd"))[0] == "32 of 32"
  expect tab.has_text(css(".dig"), "finds 8 burials")
  expect tab.count(css(".nameless")) == 5
}

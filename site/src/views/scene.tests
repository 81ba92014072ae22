import test_tabs { css, open_tab }
import ../rules/stores { Stores }
import ../testing/by_hand { hardest }
import ../testing/tabs { forget, open_as_dunu }

with test_tabs

test "the founder's sky has rain, over an open plain with travelers on it" {
  tab = open_tab("/")
  expect tab.texts(css(".almanac li")) == ["Wet years", "Room to build", "Busy paths"]
  expect tab.count(css(".cloud")) > 0 and tab.count(css(".travelers")) == 1
  expect tab.count(css(".sun, .crowd")) == 0
}

test "the picture follows the times, and marks what has just changed" {
  tab = open_as_dunu(:facing(:empty_basket))
  expect tab.texts(css(".almanac li")) == ["Dry years", "Crowded town", "Busy paths"]
  expect tab.texts(css(".almanac .changed")) == ["Crowded town"]
  expect tab.count(css(".sun, .crowd")) == 2 and tab.count(css(".cloud")) == 0
  expect tab.count(css(".visitor.leopards")) == 1
}

test "the house has a jar for each grain, a person for each kin and a hand for each standing" {
  tab = open_as_dunu(:facing(:empty_basket), stores: Stores { grain: 3, kin: 12, standing: 7 })
  expect [".jar", ".relative", ".handprint"].map(part => tab.count(css(part))) == [3, 12, 7]
}

test "a wall and a cord stay in the picture when their makers are forgotten" {
  name = each("Ama", "Besh")
  tab = open_as_dunu(:dead(hardest))
  forget(tab, name)
  expect tab.count(css(".cord")) == 1 and tab.count(css(".cord.life-1")) == 1
  expect tab.count(css(".wall")) == 1 and tab.count(css(".wall.life-2 .sheaves")) == 1
}

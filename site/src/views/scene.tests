import test_tabs { css, open_tab }
import ../fixtures { open_as_dunu }

with test_tabs

test "the founder's sky has rain, over an open plain with travelers on it" {
  tab = open_tab("/")
  expect tab.texts(css(".almanac li")) == ["Wet years", "Room to build", "Busy paths"]
  expect tab.count(css(".cloud")) > 0 and tab.count(css(".travelers")) == 1
  expect tab.count(css(".sun, .crowd")) == 0
}

test "the picture follows the times, and marks what has just changed" {
  tab = open_as_dunu(:facing(:empty_basket))
  expect tab.texts(css(".almanac li")) == ["Dry years", "Crowded town", "Busy paths"]
  expect tab.texts(css(".almanac .changed")) == ["Crowded town"]
  expect tab.count(css(".sun, .crowd")) == 2 and tab.count(css(".cloud")) == 0
  expect tab.count(css(".visitor.leopards")) == 1
}

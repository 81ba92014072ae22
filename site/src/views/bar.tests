import test_tabs { css }
import ../testing/by_hand { holding }
import ../testing/tabs { open_as_dunu }

with test_tabs

test "a store is marked as low at two or less" {
  tab = open_as_dunu(:facing(:empty_basket), stores: holding(2, 3, 0))
  expect tab.texts(css(".store.low")) == ["Grain 2", "Standing 0"]
  expect tab.texts(css(".store:not(.low)")) == ["Kin 3"]
}

test "starting over asks first" {
  tab = open_as_dunu(:facing(:empty_basket))
  tab.click("Start over")
  tab.click("Stay")
  expect tab.count(css(".grave")) == 3
  tab.click("Start over")
  tab.click("Abandon it")
  expect tab.count(css(".grave")) == 0 and tab.value("Your name") == "Ama"
}

import test_tabs { css }
import ../rules/stores { Stores }
import ../testing/tabs { open_as_dunu }

with test_tabs

test "the choices show who speaks for them, and what custom will cost" {
  tab = open_as_dunu(:facing(:empty_basket))
  expect tab.texts(css(".way-open .notes > *")) == ["Ama urges", "+1 standing"]
  expect tab.texts(css(".way-closed .notes > *")) == ["Besh warns", "Kira urges"]
  expect tab.texts(css(".way-joined .notes > *")) == []
}

test "a gain that the house can't hold is shown as lost" {
  tab = open_as_dunu(:facing(:empty_basket), stores: Stores { grain: 11 })
  tab.click(css(".way-closed"))
  expect tab.texts(css(".entries li"))
    == ["It went well +2 grain", "More than the house can hold −1 grain"]
  expect tab.texts(css(".store"))[0] == "Grain 12"
}

test "an oath shows its terms, is named as what will outlast you, and moves the gauges" {
  tab = open_as_dunu(:facing(:spoiled_seed), stores: Stores { grain: 4, kin: 3, standing: 12 })
  expect tab.texts(css(".telling .kicker")) == ["Dunu, aged 23 · Grain · 2 grain at stake"]
  tab.click(css(".way-joined"))
  expect tab.texts(css(".telling .kicker")) == ["Dunu, aged 23 · Weevils in the seed"]
  expect tab.texts(css(".left-behind strong")) == ["First sheaves to the Aurochs"]
  expect tab.texts(css(".entries li"))
    == ["It went well +2 grain", "In return for the oath +3 grain"]
  for place, width in ["75%", "25%", "100%"] {
    style = tab.attribute(css(".store:nth-child({place + 1}) .gauge span"), "style") else ""
    expect style.contains(" {width}")
  }
}

import test_tabs { css, open_tab }

with test_tabs

test "the first wall is built, paid for and judged" {
  tab = open_tab("/")
  expect tab.texts(css(".store")) == ["Grain 6", "Kin 8", "Standing 6"]
  tab.type("Your name", "Tula")
  tab.click("Climb down the ladder")
  expect tab.texts(css(".telling .kicker")) == ["Tula, aged 16 · Walls · 2 standing at stake"]
  expect tab.texts(css(".way-joined .terms")) == ["An oath: +3 grain now, −1 grain each later life"]
  tab.click(css(".way-open"))
  expect tab.texts(css("#telling")) == ["It went badly"]
  expect tab.texts(css(".why strong")) == ["the town had room to spare"]
  expect tab.texts(css(".entries li"))
    == ["It went badly −2 standing", "Feeding the builders −2 grain"]
  expect tab.texts(css(".store")) == ["Grain 4", "Kin 8", "Standing 4"]
}

test "a blank name is explained, and can't be sent with Enter" {
  tab = open_tab("/")
  tab.type("Your name", "  ")
  expect tab.is_visible("You'll need a name to be remembered by.")
  tab.press_in("Your name", "enter")
  expect tab.texts(css("#telling")) == ["A town with no streets"]
}

test "a reload comes back to the same matter, and a second tab follows along" {
  tab = open_tab("/")
  tab.click("Climb down the ladder")
  tab.reload()
  expect tab.texts(css("#telling")) == ["The first wall"]
  other = open_tab("/")
  other.click(css(".way-closed"))
  expect tab.texts(css("#telling")) == ["It went well"]
}

test "each move puts the focus on what happened next" {
  tab = open_tab("/")
  tab.click("Climb down the ladder")
  expect tab.is_focused(css("#telling"))
  tab.click(css(".way-closed"))
  expect tab.is_focused(css("#telling"))
}

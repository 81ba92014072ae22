import test_tabs { css, open_tab }
import ../fixtures { hardest, open_as_dunu }

with test_tabs

test "the mound is empty until something is built" {
  tab = open_tab("/")
  expect tab.count(css(".untouched")) == 1 and tab.count(css(".layer")) == 0
  tab.click("Climb down the ladder")
  tab.click(css(".way-closed"))
  expect tab.count(css(".untouched")) == 0
  expect tab.texts(css(".layer h3")) == ["Ama the first life"]
  expect tab.texts(css(".layer li")) == ["The thick west wall +1 kin each life"]
}

test "a forgotten ancestor's layer loses its name and keeps its obligation" {
  tab = open_as_dunu(:dead(hardest))
  left: List<Text> = [
    "The drying wall +1 grain each life",
    "Barley to the Aurochs, for their bricks −1 grain each life",
  ]
  expect tab.texts(css(".layer h3")) == ["Besh the second life", "Ama the first life"]
  expect tab.texts(css(".layer li")) == left
  tab.click("Forget Ama")
  tab.click("Let the name go")
  expect tab.texts(css(".layer h3")) == ["Besh the second life", "Someone the first life"]
  expect tab.texts(css(".layer li")) == left
  expect tab.count(css(".nameless")) == 1
}

test "someone who left nothing is still found as bones" {
  tab = open_as_dunu(:dead(hardest))
  tab.click("Forget Kira")
  tab.click("Let the name go")
  expect tab.texts(css(".forgotten h3")) == ["Someone the third life"]
  expect tab.texts(css(".forgotten p")) == ["No name, no advice, and nothing left but bones."]
}

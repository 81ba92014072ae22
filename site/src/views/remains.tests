import test_tabs { css, open_tab }
import ../rules/estate { Legacy }
import ../testing/by_hand { hardest, holding, last_funeral, life_ending }
import ../testing/tabs { forget, open_as_dunu, open_game }

with test_tabs

test "the mound is empty until something is built" {
  tab = open_tab("/")
  expect tab.count(css(".untouched")) == 1 and tab.count(css(".layer")) == 0
  tab.click("Climb down the ladder")
  tab.click(css(".way-closed"))
  expect tab.count(css(".untouched")) == 0
  expect tab.texts(css(".layer h3")) == ["Ama the first life"]
  expect tab.texts(css(".layer li"))
    == ["The thick west wall +1 kin each life To be heard in the fifth life"]
}

test "a forgotten ancestor's layer loses its name and keeps its oath" {
  tab = open_as_dunu(:dead(hardest))
  left: List<Text> = [
    "The drying wall +1 grain each life To be heard in the sixth life",
    "Barley to the Aurochs, for their bricks −1 grain each life To be heard in the fifth life",
  ]
  expect tab.texts(css(".layer h3")) == ["Besh the second life", "Ama the first life"]
  expect tab.texts(css(".layer li")) == left
  forget(tab, "Ama")
  expect tab.texts(css(".layer h3")) == ["Besh the second life", "Someone the first life"]
  expect tab.texts(css(".layer li")) == left
  expect tab.count(css(".nameless")) == 1
}

test "someone who left nothing is still found as bones" {
  tab = open_as_dunu(:dead(hardest))
  forget(tab, "Kira")
  expect tab.texts(css(".forgotten h3")) == ["Someone the third life"]
  expect tab.texts(css(".forgotten p")) == ["No name, no advice, and nothing left but bones."]
}

test "the mound marks each answer, and what's kept waits for the leaving" {
  (legacy, answer, marked) = each<(Legacy, Str, Str)>(
    (:brick_debt, "end", "Paid"),
    (:brick_debt, "keep", "−1 grain each life Put off To be settled on leaving"),
    (:own_wall, "keep", "+1 kin each life Kept To be settled on leaving"),
    (:own_wall, "end", "Given up"),
  )
  tab = open_game(life_ending(5, [2, 3, 4], [(1, legacy)], holding(9, 7, 6)))
  expect tab.texts(css(".layer .outlook")) == ["To be heard in the fifth life"]
  tab.click(css(".answer-{answer}"))
  expect tab.texts(css(".layer li")) == ["{legacy.title} {marked}"]
  expect tab.has_text(css(".forgotten"), "It holds all the same.") == (answer == "keep")
  expect tab.count(css(".house .ended")) == if answer == "end" { 1 } else { 0 }
}

test "what's too late for a hearing, or has missed it, is marked once the house has left" {
  tab = open_game(last_funeral(holding(4, 9, 8)))
  expect tab.texts(css(".layer .outlook")) == List.filled(3, "To be settled on leaving")
  expect tab.texts(css(".life-8 li")) == ["The drying wall +3 grain on leaving"]
  forget(tab, "Oren")
  expect tab.texts(css(".layer li small")) == ["Given up", "Paid", "Given up", "Paid"]
}

test "an oath's figure, its answer and what's to come are each on a line of their own" {
  tab = open_game(life_ending(5, [1, 3, 4], [(1, :brick_debt)], holding(9, 7, 6)))
  tab.resize(each(360, 1280), 800)
  tab.click(css(".answer-keep"))
  parts = css(".layer li small")
  expect tab.texts(parts) == ["−1 grain each life", "Put off", "To be settled on leaving"]
  boxes = tab.bounding_boxes(parts)
  for i in 1..boxes.size { expect boxes[i].y >= boxes[i - 1].y + boxes[i - 1].height }
}

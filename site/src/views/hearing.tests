import test_tabs { BrowserTab, css }
import ../rules/estate { Answer, Legacy }
import ../testing/by_hand { after_matters, dry, holding, life_ending }
import ../testing/tabs { forget, open_game, saved_game, stores_shown }

with test_tabs

const barley: List<(Int, Legacy)> = [(1, :brick_debt)]
const wall_and_oath: List<(Int, Legacy)> = [(2, :storeroom), (2, :promised_child)]

fn answers(tab: BrowserTab) -> List<Text> { tab.texts(css(".answer .label, .answer .amount")) }

fn lists(tab: BrowserTab, title: Str) -> Bool {
  tab.texts(css(".entries li")).any(line => line.contains(title))
}

test "the founder's oath is heard after the fifth life's matters, and is cheap with a witness" {
  tab = open_game(after_matters(5, [1, 3, 4], barley, holding(5, 7, 6)))
  tab.click("Let the years pass")
  expect tab.texts(css("#telling")) == ["The count of the bricks"]
  expect tab.texts(css(".at-issue"))
    == ["Barley to the Aurochs, for their bricks −1 grain each life"]
  expect tab.texts(css(".witness")) == ["Ama remembers, and bears witness."]
  expect answers(tab) == ["Pay the oath", "−2 grain", "Put it off", "−3 standing"]
  tab.click(css(".answer-end"))
  expect tab.texts(css(".entries li"))
    == ["Paid with a witness: Barley to the Aurochs, for their bricks −2 grain"]
  expect stores_shown(tab) == "3, 7, 6"
  tab.click("See the caller off")
  forget(tab, "Kira")
  expect tab.texts(css(".almanac .kicker")) == ["Life 6 of 8"] and not lists(tab, "Barley")
}

test "only the maker speaks, before the answer and after it" {
  tab = open_game(life_ending(5, [1, 3, 4], barley, holding(5, 7, 6)))
  told: List<Text> = [
    "“When I had to raise our first wall beside the Leopards, I took the Aurochs' dry bricks and swore to pay. Ours would never have dried in that rain. We had a roof before anyone.”",
    "I was there, and I bear witness.",
  ]
  expect tab.count(css(".speaking, .breath")) == 2
  expect tab.count(css(".speaking.life-1, .breath.life-1")) == 2
  expect tab.texts(css(".grave.life-1 > :not(header)")) == told
  expect tab.texts(css(".grave > :not(header)")) == told
  tab.click(css(".answer-keep"))
  expect tab.texts(css(".grave > :not(header)")) == told
}

test "a forgotten maker's name and words are nowhere at the hearing" {
  is_remembered = each(true, false)
  graves = if is_remembered { [1, 3, 4] } else { [2, 3, 4] }
  tab = open_game(life_ending(5, graves, barley, holding(5, 7, 6)))
  for words in ["Ama", "raise our first wall", "swore to pay", "We had a roof"] {
    expect tab.screen().contains(words) == is_remembered
  }

  expect (tab.count(css(".grave > :not(header), .speaking, .breath")) > 0) == is_remembered
}

test "each of the fourteen has its caller in the picture, and its own memory told" {
  legacy = Legacy.all[each(0..14)]
  saga = life_ending(6, [2, 4, 5], [(2, legacy)], holding(5, 7, 6))
  tab = open_game(saga)
  expect tab.texts(css("#telling")) == [call_about(legacy).title]
  expect tab.count(css(".visitor.{call_about(legacy).caller.name}")) == 1
  expect tab.texts(css("blockquote")) == ["“{saga.lineage.ancestors[0].memories[0].telling()}”"]
}

test "with no witness an oath costs six, and what the house lacks is paid in kin" {
  tab = open_game(life_ending(5, [2, 3, 4], barley, holding(5, 7, 6)))
  expect tab.texts(css(".witness")) == ["Nobody remembers, so there is no witness."]
  expect answers(tab) == ["Pay the oath", "−6 grain", "Put it off", "−3 standing"]
  expect tab.texts(css(".answer .terms")) == [
    "Leaves 0 grain, 6 kin, 6 standing. It will take no more.",
    "Leaves 5 grain, 7 kin, 3 standing. It goes on taking, and is paid on leaving.",
  ]
  (answer, left) = each(("end", "0, 6, 6"), ("keep", "5, 7, 3"))
  tab.click(css(".answer-{answer}"))
  expect stores_shown(tab) == left
}

test "two hearings come in the order made, outlast a reload, and aren't matters" {
  before = life_ending(6, [2, 4, 5], wall_and_oath, holding(11, 7, 6))
  tab = open_game(before)
  expect tab.texts(css("#telling")) == ["The hollow place"]
  expect answers(tab) == ["Keep the wall", "nothing", "Give it up", "+3 grain"]
  tab.click(css(".answer-end"))
  expect stores_shown(tab) == "12, 7, 6"
  tab.click("See the caller off")
  tab.reload()
  expect tab.texts(css("#telling")) == ["All the weddings at once"]
  tab.click(css(".answer-end"))
  expect stores_shown(tab) == "12, 5, 6"
  tab.click("See the caller off")
  forget(tab, "Dunu")
  after = saved_game(tab)
  expect after.tally == before.tally and after.lineage.ancestors[2] == before.lineage.living
  expect after.lineage.living.number == 7 and after.lineage.ancestors[2].memories.size == 4
  expect not lists(tab, "storeroom") and not lists(tab, "Leopard")
}

test "a double click answers only one hearing" {
  tab = open_game(after_matters(6, [2, 4, 5], wall_and_oath, holding(11, 7, 6)))
  answer = each("end", "keep")
  tab.double_click("Let the years pass")
  tab.double_click(css(".answer-{answer}"))
  tab.double_click("See the caller off")
  expect tab.texts(css("#telling")) == ["All the weddings at once"]
  expect saved_game(tab).bequests.map(it => it.answer) == [Answer.from_name(answer), none]
}

fn with_the_wall_kept() -> BrowserTab {
  tab = open_game(life_ending(6, [3, 4, 5], wall_and_oath, holding(2, 7, 6)))
  expect answers(tab) == ["Keep the wall", "−3 grain", "Give it up", "nothing"]
  tab.click(css(".answer-keep"))
  expect stores_shown(tab) == "0, 6, 6"
  tab.click("See the caller off")
  tab
}

test "a hearing can take the last of the kin, and then there's no funeral" {
  tab = with_the_wall_kept()
  expect tab.texts(css(".answer-end .terms")) == ["No kin would be left."]
  tab.click(css(".answer-end"))
  tab.click("See the caller off")
  expect tab.texts(css("#telling")) == ["The hearth goes cold"]
  expect tab.has_text(css(".dig"), "finds 5 burials, 1 added wall and 1 knotted cord.")
}

test "a wall that's kept and an oath that's put off are in the heir's dues" {
  tab = with_the_wall_kept()
  tab.click(css(".answer-keep"))
  expect stores_shown(tab) == "0, 6, 3"
  tab.click("See the caller off")
  forget(tab, "Dunu")
  expect tab.texts(css(".almanac .kicker")) == ["Life 7 of 8"]
  expect lists(tab, "The storeroom wall +1 grain")
  expect lists(tab, "A child to marry a Leopard −1 kin")
}

// Twelve is the most that a game can have, since three of the fourteen come from one matter.
test "a house with all that it could make hears four in a life, and leaves with the rest" {
  left: List<(Int, Legacy)> = [
    (1, :brick_debt), (4, :storeroom), (4, :roof_room), (4, :buttress), (4, :painted_wall),
    (5, :drying_wall), (5, :seed_debt), (6, :blade_tithe), (6, :promised_child),
    (7, :herding_summer), (8, :last_at_feast), (8, :leopard_roof),
  ]
  tab = open_game(life_ending(8, [4, 6, 7], left, holding(12, 12, 12)))
  tab.resize(320, 740)
  for (_, wall) in left[1..5] {
    expect tab.texts(css(".at-issue strong")) == [wall.title]
    expect tab.texts(css(".answer-keep .terms"))
      == ["Leaves 12 grain, 12 kin, 12 standing. It will be given up on leaving."]
    tab.click(css(".answer-keep"))
    tab.click("See the caller off")
  }

  expect not tab.overflows_horizontally(css("html, .telling, .grave"))
  forget(tab, "Oren")
  expect tab.count(css(".entries li")) == 12 and stores_shown(tab) == "10, 4, 8"
  expect not tab.overflows_horizontally(css("html, .telling, .grave"))
}

test "an oath that the eighth life puts off only waits for the leaving" {
  tab = open_game(life_ending(8, [5, 6, 7], [(4, :seed_debt)], holding(9, 7, 6)))
  expect tab.texts(css(".at-issue strong")) == ["First sheaves to the Aurochs"]
  expect tab.texts(css(".telling .kicker")) == ["A hearing · The Aurochs · From the fourth life"]
  expect tab.texts(css(".answer-keep .label, .answer-keep .terms"))
    == ["Put it off", "Leaves 9 grain, 7 kin, 3 standing. It will be paid on leaving."]
  tab.click(css(".answer-keep"))
  expect tab.texts(css(".telling > :last-child")) == ["It will be paid on leaving."]
}

test "a wall that the fifth life keeps goes on giving, and one that it gives up doesn't" {
  tab = open_game(life_ending(5, [1, 3, 4], [(1, :own_wall)], holding(5, 7, 6)))
  expect tab.texts(css(".answer .label, .answer .terms")) == [
    "Keep the wall",
    "Leaves 5 grain, 7 kin, 6 standing. It goes on giving, and is given up on leaving.",
    "Give it up",
    "Leaves 8 grain, 7 kin, 6 standing. It will give no more.",
  ]
}

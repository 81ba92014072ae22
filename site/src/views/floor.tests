import test_tabs { css, open_tab }
import ../testing/by_hand { dry, hardest }
import ../testing/chronicle { chronicle_at }
import ../testing/tabs { forget, open_as_dunu, open_game }

with test_tabs

test "each place under the floor says whom it waits for, until it's filled" {
  places: List<Text> = [
    "The founder will lie here. Until then, there is nobody to ask.",
    "A place for the second life, who may disagree with the first.",
    "The last place. After this one, someone must be forgotten.",
  ]
  expect open_tab("/").texts(css(".vacant")) == places
  for life in 2..=4 {
    tab = open_game(chronicle_at(life, stage => stage is :born(_)))
    expect tab.texts(css(".vacant")) == places[life - 1..]
  }
}

test "each ancestor recalls their own most similar matter" {
  tab = open_as_dunu(:facing(:empty_basket))
  expect tab.texts(css(".grave blockquote")) == [
    "“When the Leopards came with an empty basket, I filled it and asked nothing. The rains came, and the basket came back three times over.”",
    "“When my aunt was caught giving our barley away, I sealed the bin and stamped the clay. Shut up in that damp, the whole bin went moldy.”",
    "“When our oven smoked the Leopards out of bed, I said that the oven was there first. They built a new room on the far side, and the elders said we had kept faith.”",
  ]
  expect tab.texts(css(".verdict")) == [
    "So open your hand. Choose “Fill the basket and ask nothing”.",
    "So do not close your hand. Don't choose “Say that you have none to spare”.",
    "So close your hand. Choose “Say that you have none to spare”.",
  ]
  expect tab.texts(css(".aside")) == [
    "The very same thing happened then.",
    "What it has in common: Grain",
    "What it has in common: The Leopards · A need",
  ]
  expect tab.texts(css(".life-1 .changed")) == ["Wet years", "Room to build"]
  expect tab.texts(css(".life-3 .changed")) == ["Room to build"]
}

test "advice from wet years misleads in dry ones" {
  tab = open_as_dunu(:facing(:empty_basket))
  tab.click(css(".way-open"))
  expect tab.texts(css(".entries li"))
    == ["It went badly −2 grain", "You heeded the dead +1 standing"]
  expect tab.texts(css(".store")) == ["Grain 4", "Kin 8", "Standing 7"]
  expect tab.texts(css(".aside")) == [
    "This time, that was bad advice.",
    "This time, that was bad advice.",
    "This time, that was good advice.",
  ]
}

test "the graves say the same once the matter is settled" {
  tab = open_as_dunu(:facing(:empty_basket))
  said = tab.texts(css(".grave blockquote, .verdict"))
  tab.click(css(".way-{each("open", "closed", "joined")}"))
  expect tab.is_visible("Let the years pass")
  expect said.size == 6 and tab.texts(css(".grave blockquote, .verdict")) == said
}

test "a life that is played on the page is the one that its ancestor tells" {
  tab = open_tab("/")
  tab.click("Climb down the ladder")
  var told = List<Text>()
  for way in ["open", "closed", "joined", "open"] {
    tab.click(css(".way-{way}"))
    told.append(tab.texts(css(".telling blockquote")))
    tab.click("Let the years pass")
  }

  tab.click("Bury Ama under the floor")
  tab.type("Your name", "ama")
  expect tab.is_visible("Someone under the floor still answers to that.")
  tab.type("Your name", "Besh")
  tab.click("Climb down the ladder")
  for _ in 0..4 {
    [advice] = tab.texts(css(".grave blockquote")) else panic("only Ama should speak")
    expect told.has(advice)
    tab.click(css(".way-open"))
    tab.click("Let the years pass")
  }
}

test "a rebuilding shows what each ancestor knows, and can't be skipped" {
  tab = open_as_dunu(:dead(hardest))
  expect tab.texts(css(".life-2 .lessons li")) == [
    "A hand in the bin: Closed hand went badly",
    "The silent brother: Open hand went well",
    "Feet overhead: Closed hand went well",
    "A house against yours: Open hand went badly",
  ]
  expect tab.texts(css(".telling .changed")) == ["Empty paths"]
  expect tab.texts(css(".life-3 .changed")) == ["Room to build", "Busy paths"]
  expect tab.texts(css("main button")) == ["Forget Ama", "Forget Besh", "Forget Kira"]
}

test "a forgotten name is nowhere on the page or in what's saved, but its oath is paid" {
  tab = open_as_dunu(:dead(hardest))
  tab.click("Forget Ama")
  tab.click("Not yet")
  expect tab.screen().contains("Ama")
  forget(tab, "Ama")
  expect tab.texts(css(".grave h3"))
    == ["Besh the second life", "Kira the third life", "Dunu the fourth life"]
  saved = tab.stored(:local, "saga") else panic("the game should be saved")
  expect not tab.screen().contains("Ama") and not saved.contains("Ama")
  expect not saved.contains("empty_basket") and saved.contains("night_thief")
  expect tab.texts(css(".entries li")) == [
    "Barley to the Aurochs, for their bricks −1 grain",
    "The drying wall +1 grain",
    "Thin harvests in dry years −2 grain",
    "No newcomers on the paths −2 kin",
    "One house lost in a crowd −2 standing",
  ]
  expect tab.texts(css(".store")) == ["Grain 4", "Kin 6", "Standing 4"]
}

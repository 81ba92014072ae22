import test_tabs { css, open_tab }

with test_tabs

test "the help opens and closes without losing a half-typed name" {
  tab = open_tab("/")
  tab.type("Your name", "Tu")
  tab.click("How to play")
  expect tab.is_visible("The times decide")
  tab.press("escape")
  expect not tab.is_visible("The times decide")
  expect tab.value("Your name") == "Tu"
}

test "the help explains hearings, with their prices" {
  tab = open_tab("/")
  tab.click("How to play")
  expect tab.is_visible("Hearings") and tab.is_visible("Leaving")
  expect tab.texts(css(".prices li")) == [
    "Paying an oath costs 2 of its store with a witness, and 6 without.",
    "Putting it off costs 3 standing either way.",
    "Keeping a wall is free with a witness, and costs 3 grain without.",
    "Giving it up brings 3 grain with a witness, and nothing without.",
  ]
}

test "the help explains the line" {
  tab = open_tab("/")
  tab.click("How to play")
  expect tab.has_text(css(".help"), "A small line under a memory names those who urged that choice")
}

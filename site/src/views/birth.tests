import test_tabs { css }
import ../testing/by_hand { hardest }
import ../testing/chronicle { chronicle_at }
import ../testing/tabs { forget, open_as_dunu, open_game }

with test_tabs

test "a life begins with news of the times, under a heading that says if the house is new" {
  (life, heading, news) = each(
    (2, "A child takes the ladder", "The times are what they were."),
    (3, "A child takes the ladder", "The river has shrunk to a thread."),
    (5, "A new house on the old walls", "The rains have come back."),
  )
  tab = open_game(chronicle_at(life, stage => stage is :born(_)))
  expect tab.texts(css("#telling")) == [heading]
  expect tab.texts(css("#telling + p"))
    == ["{news} The household is yours now, with all that the dead have built and promised."]
}

test "a new life is told how the times have turned" {
  tab = open_as_dunu(:dead(hardest))
  forget(tab, "Besh")
  expect tab.texts(css("#telling")) == ["A new house on the old walls"]
  expect tab.texts(css(".telling strong")) == ["The travelers have stopped coming."]
}

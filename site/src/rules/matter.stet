// Every matter that can come before the household, and how settling it turns out.
import ../stories/grain
import ./story { Story, Way }
import ./times { Times }

pub table Matter | story: Story {
  empty_basket   | grain.empty_basket
  heavy_harvest  | grain.heavy_harvest
  low_field      | grain.low_field
  spoiled_seed   | grain.spoiled_seed
  black_glass    | grain.black_glass
  night_thief    | grain.night_thief
  hungry_herders | grain.hungry_herders
}

// There's no luck in it: the same choice in the same times always turns out the same way.
pub fn Matter.goes_well(self, way: Way, times: Times) -> Bool {
  times.has(@story.choice(way).needs)
}

// No matter is a trap, and none is a gift.
claim every matter: Matter {
  every times: Times {
    (any way: Way { matter.goes_well(way, times) })
      and (any way: Way { not matter.goes_well(way, times) })
  }
}

test "giving grain away goes well in wet years, and badly in dry ones" {
  expect Matter.empty_basket.goes_well(:open, Times {})
  expect not Matter.empty_basket.goes_well(:open, Times { is_dry: true })
  expect Matter.empty_basket.goes_well(:closed, Times { is_dry: true })
}

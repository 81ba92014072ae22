// Every matter that can come before the household, and how settling it turns out.
import ../stories/grain
import ../stories/marriage
import ../stories/walls
import ./estate { Legacy }
import ./story { Story, Way }
import ./times { Times }

pub table Matter   | story: Story {
  empty_basket     | grain.empty_basket
  heavy_harvest    | grain.heavy_harvest
  low_field        | grain.low_field
  spoiled_seed     | grain.spoiled_seed
  black_glass      | grain.black_glass
  night_thief      | grain.night_thief
  hungry_herders   | grain.hungry_herders
  shell_trader     | marriage.shell_trader
  leopard_match    | marriage.leopard_match
  foundlings       | marriage.foundlings
  runaway_bride    | marriage.runaway_bride
  two_suitors      | marriage.two_suitors
  leopards_heir    | marriage.leopards_heir
  herders_daughter | marriage.herders_daughter
  first_wall       | walls.first_wall
  leaning_wall     | walls.leaning_wall
  roof_path        | walls.roof_path
  smoke            | walls.smoke
  newcomers        | walls.newcomers
  painter          | walls.painter
  hole_in_the_wall | walls.hole_in_the_wall
}

// There's no luck in it: the same choice in the same times always turns out the same way.
pub fn Matter.goes_well(self, way: Way, times: Times) -> Bool {
  times.has(@story.choice(way).needs)
}

// The walls and oaths that could come of it.
pub fn Matter.legacies(self) -> List<Legacy> {
  claim every legacy: Legacy { result.has(legacy) == @can_leave(legacy) }

  Way.all.filter_map(way => @story.choice(way).leaves)
}

pub spec fn Matter.can_leave(self, legacy: Legacy) -> Bool {
  @story.open.leaves == legacy or @story.closed.leaves == legacy or @story.joined.leaves == legacy
}

// No matter is a trap, and none is a gift.
claim every matter: Matter {
  every times: Times {
    (any way: Way { matter.goes_well(way, times) })
      and (any way: Way { not matter.goes_well(way, times) })
  }
}

test "giving grain away goes well in wet years, and badly in dry ones" {
  expect Matter.empty_basket.goes_well(:open, Times {})
  expect not Matter.empty_basket.goes_well(:open, Times { is_dry: true })
  expect Matter.empty_basket.goes_well(:closed, Times { is_dry: true })
}

test "each wall and oath comes from just one matter" {
  all = Matter.all.flat_map(matter => matter.legacies())
  for legacy in Legacy.all { expect all.count(other => other == legacy) == 1 }
}

import ./times { Times }

fn memory(matter: Matter, way: Way = :open, went_well: Bool = true) -> Memory {
  Memory { matter, way, went_well }
}

fn life_of(memories: [Memory]) -> Life {
  Life { number: 1, name: "Ama", times: Times {}, memories }
}

fn recalled(matter: Matter, among: [Matter]) -> Matter? {
  advise(life_of(among.map(each => memory(each))), matter)?.memory.matter
}

test "nothing is as like a matter as that same matter" {
  for matter in Matter.all { expect recalled(matter, Matter.all) == matter }
}

test "the same topic counts for more than the same people" {
  expect recalled(:empty_basket, [:roof_path, :black_glass]) == :black_glass
}

test "the same people in the same trouble count for more than the topic" {
  expect recalled(:empty_basket, [:black_glass, :smoke]) == :smoke
}

test "of two memories that are equally alike, the earlier is recalled" {
  expect recalled(:empty_basket, [:black_glass, :night_thief]) == :black_glass
  expect recalled(:empty_basket, [:night_thief, :black_glass]) == :night_thief
}

test "what went well is urged, and what went badly is warned against" {
  expect advise(life_of([memory(:smoke, went_well: true)]), :smoke)?.stance == :urges
  expect advise(life_of([memory(:smoke, went_well: false)]), :smoke)?.stance == :warns
}

test "an ancestor still urges what has stopped working" {
  var lineage = Lineage("Ama")
  lineage.record(memory(:empty_basket, way: :open))
  lineage.bury(none, "Besh", Times { is_dry: true })
  [advice] = counsel(lineage, :empty_basket) else panic("Ama should speak")
  expect advice.stance == :urges and advice.memory.way == :open
  expect not Matter.empty_basket.goes_well(:open, lineage.living.times)
}

fn voice(way: Way, stance: Stance) -> Advice {
  Advice { speaker: 1, memory: memory(:smoke, way: way), stance }
}

test "custom follows the greater number of the dead, and is worth one standing at most" {
  voices = [voice(:open, :urges), voice(:open, :urges), voice(:closed, :warns)]
  expect Way.all.map(way => custom(voices, way)) == [1, -1, 0]
  expect custom([voice(:open, :urges), voice(:open, :warns)], :open) == 0
}

// The fourth life's line for opening its hand at the smoke, over three who each met it this way.
fn line_over(met: [(Way, Bool)], went_well: Bool) -> Text? {
  var lineage = Lineage("Ama")
  for i, (way, was_good) in met {
    lineage.record(memory(:smoke, way: way, went_well: was_good))
    lineage.bury(none, ["Eshi", "Kira", "Nesh"][i], Times {})
  }

  whose_word(lineage, 4, memory(:smoke, went_well: went_well))
}

test "a line has those who urged and then those who warned, eldest first, however it went" {
  urged = (Way.open, true)
  warned = (Way.open, false)
  other = (Way.closed, each(true, false))
  went_well = each(true, false)
  expect line_over([urged, other, other], went_well) == "Ama urged it."
  expect line_over([warned, other, other], went_well) == "Ama warned against it."
  expect line_over([urged, urged, warned], went_well)
    == "Ama and Eshi urged it. Kira warned against it."
  expect line_over([warned, urged, warned], went_well)
    == "Eshi urged it. Ama and Kira warned against it."
  expect line_over([warned, other, urged], went_well) == "Kira urged it. Ama warned against it."
  expect line_over([warned, warned, warned], went_well) == "Ama, Eshi and Kira warned against it."
  expect line_over([other, other, other], went_well) is none
}

test "a new life with a forgotten name isn't taken for the one who spoke" {
  var lineage = Lineage("Ama")
  for heir in ["Eshi", "Kira", "Nesh"] {
    lineage.record(memory(:smoke))
    lineage.bury(none, heir, Times {})
  }

  expect whose_word(lineage, 3, memory(:smoke)) == "Ama and Eshi urged it."
  lineage.bury(1, "Ama", Times {})
  lineage.record(memory(:smoke))
  lineage.bury(4, "Oren", Times {})
  expect whose_word(lineage, 3, memory(:smoke)) == "Eshi urged it."
  expect whose_word(lineage, 2, memory(:smoke)) is none
}

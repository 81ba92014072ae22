import random
import ./estate { Legacy }
import ./lineage { Memory }

fn second_life() -> Lineage {
  var lineage = Lineage("Ama")
  lineage.bury(none, "Besh", Times {})
  lineage
}

test "the founder begins with the first wall" (seed: Int) {
  var rng = random.new(seed)
  expect next_matter(Lineage("Ama"), [], edit rng) == :first_wall
}

test "a life has all three topics and no repeats, even when everything has been built" (seed: Int) {
  var rng = random.new(seed), lineage = second_life()
  bequests = Legacy.all.map(legacy => Bequest { legacy, maker: 1 })
  for _ in 0..4 {
    matter = next_matter(lineage, bequests, edit rng)
    expect matter.legacies().is_empty()
    lineage.record(Memory { matter, way: :open, went_well: true })
  }

  met = lineage.living.memories.map(memory => memory.matter)
  expect Set.of(met).size == 4
  expect Set.of(met[..3].map(matter => matter.story.topic)).size == 3
}

test "a matter is drawn less often for each ancestor who met it" {
  var rng = random.new(0), lineage = Lineage("Ama")
  histories: List<List<Matter>> = [[:smoke, :painter], [:smoke]]
  for met in histories {
    for matter in met {
      lineage.record(Memory { matter, way: :open, went_well: true })
    }

    lineage.bury(none, "Heir", Times {})
  }

  // The odds are 50 to 20 to 1, so about 5,000, 2,000 and 100.
  var drawn = List<Matter>()
  for _ in 0..7100 {
    drawn.push(draw(lineage, [:newcomers, :painter, :smoke], edit rng))
  }

  expect 1850 <= drawn.count(matter => matter == :painter) <= 2150
  expect 60 <= drawn.count(matter => matter == :smoke) <= 140
}

test "the times hold for the second life" (seed: Int) {
  var rng = random.new(seed)
  expect coming_times(Lineage("Ama"), edit rng) == Times {}
}

test "after that one tide turns, and not the one that just did" (seed: Int, last: Tide) {
  var rng = random.new(seed), lineage = second_life()
  now = Times {}.turned(last)
  lineage.bury(none, "Kira", now)
  coming = coming_times(lineage, edit rng)
  turned = Tide.all.filter(tide => coming.sign(tide) != now.sign(tide))
  expect turned.size == 1 and turned[0] != last
}

test "an heir isn't named for anyone who will be under the floor" (seed: Int) {
  var rng = random.new(seed), lineage = Lineage("Pell")
  for name in ["Wenna", "Anik", "Ruhe"] { lineage.bury(none, name, Times {}) }

  // The player has taken four of the five names that the fourth life passes on.
  expect heir_name(lineage, edit rng) == "Zuri"
}

test "an heir isn't offered the name of the one who just died, however it was typed" {
  lineage = Lineage(each("besh", "KIRA", "Du\u{ad}nu"))
  for seed in 0..200 {
    var rng = random.new(seed)
    offered = heir_name(lineage, edit rng)
    expect offered.lower_ascii() != lineage.living.name.replace("\u{ad}", "").lower_ascii()
  }
}

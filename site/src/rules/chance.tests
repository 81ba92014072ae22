import random
import ./estate { Legacy }
import ./lineage { Memory }

fn second_life() -> Lineage {
  var lineage = Lineage("Ama")
  lineage.bury(none, "Besh", Times {})
  lineage
}

test "the founder begins with the first wall" (seed: Int) {
  var rng = random.new(seed)
  expect next_matter(Lineage("Ama"), [], edit rng) == :first_wall
}

test "a life has all three topics and no repeats, even when everything has been built" (seed: Int) {
  var rng = random.new(seed), lineage = second_life()
  bequests = Legacy.all.map(legacy => Bequest { legacy, maker: 1 })
  for _ in 0..4 {
    matter = next_matter(lineage, bequests, edit rng)
    expect matter.legacies().is_empty()
    lineage.record(Memory { matter, way: :open, went_well: true })
  }

  met = lineage.living.memories.map(memory => memory.matter)
  expect Set.of(met).size == 4
  expect Set.of(met[..3].map(matter => matter.story.topic)).size == 3
}

test "the times hold for the second life" (seed: Int) {
  var rng = random.new(seed)
  expect coming_times(Lineage("Ama"), edit rng) == Times {}
}

test "after that one tide turns, and not the one that just did" (seed: Int, last: Tide) {
  var rng = random.new(seed), lineage = second_life()
  now = Times {}.turned(last)
  lineage.bury(none, "Kira", now)
  coming = coming_times(lineage, edit rng)
  turned = Tide.all.filter(tide => coming.sign(tide) != now.sign(tide))
  expect turned.size == 1 and turned[0] != last
}

test "an heir isn't named for anyone who will be under the floor" (seed: Int) {
  var rng = random.new(seed), lineage = second_life()
  lineage.bury(none, "Kira", Times {})
  expect not ["Besh", "Kira"].has(heir_name(lineage, edit rng))
}

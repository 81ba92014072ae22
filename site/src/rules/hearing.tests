import ./times { Times }

fn prices(legacy: Legacy, answer: Answer) -> List<(Store, Int)> {
  [true, false]
    .map(has_witness => price(legacy, answer, has_witness))
    .map(entry => (entry.store, entry.amount))
}

test "an oath is paid from its own store, and put off with standing" {
  expect prices(:brick_debt, :end) == [(:grain, -2), (:grain, -6)]
  expect prices(:promised_child, :end) == [(:kin, -2), (:kin, -6)]
  expect prices(:promised_child, :keep) == [(:standing, -3), (:standing, -3)]
}

test "a wall is kept or given up for grain, whatever it gives" {
  expect prices(:buttress, :keep) == [(:grain, 0), (:grain, -3)]
  expect prices(:roof_room, :end) == [(:grain, 3), (:grain, 0)]
}

test "a maker tells the memory of making it, until they're forgotten" {
  var lineage = Lineage("Ama")
  swearing = Memory { matter: :smoke, way: :joined, went_well: false }
  lineage.record(Memory { matter: :first_wall, way: :closed, went_well: true })
  lineage.record(swearing)
  for heir in ["Besh", "Cora", "Dunu"] { lineage.bury(none, heir, Times {}) }
  oath = Bequest { legacy: :leopard_roof, maker: 1 }
  expect testimony(lineage, oath) == Testimony { speaker: 1, memory: swearing }
  lineage.bury(1, "Eshi", Times {})
  expect testimony(lineage, oath) is none
}

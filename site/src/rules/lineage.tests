import json

// Ama, Besh and Cora are under the floor, and Dunu is living.
fn full_floor() -> Lineage {
  var lineage = Lineage("Ama")
  for heir in ["Besh", "Cora", "Dunu"] { lineage.bury(none, heir, Times {}) }
  lineage
}

fn names(lineage: Lineage) -> List<Text> { lineage.ancestors.map(ancestor => ancestor.name) }

test "the dead take their memories with them, and the heir has none" {
  var lineage = Lineage("Ama")
  memory = Memory { matter: :smoke, way: :open, went_well: false }
  lineage.record(memory)
  lineage.bury(none, "Besh", Times { is_dry: true })
  expect lineage.ancestors == [Life { number: 1, name: "Ama", times: Times {}, memories: [memory] }]
  expect lineage.living == Life { number: 2, name: "Besh", times: Times { is_dry: true } }
}

test "a fourth burial takes the place of the one who is chosen" {
  var lineage = full_floor()
  expect names(lineage) == ["Ama", "Besh", "Cora"]
  lineage.bury(2, "Eshi", Times {})
  expect names(lineage) == ["Ama", "Cora", "Dunu"]
  expect lineage.forgotten() == [2]
}

test "a fourth burial needs someone to be forgotten, and it can't be the one who just died" {
  expect not full_floor().can_bury(none)
  expect not full_floor().can_bury(4)
}

test "nobody can be forgotten while there's room" {
  var lineage = Lineage("Ama")
  lineage.bury(none, "Besh", Times {})
  expect not lineage.can_bury(1)
}

test "saved text with a fourth ancestor is refused" {
  saved = json.encode(full_floor())
  expect json.try_decode<Lineage>(saved) == full_floor()
  fourth = json.encode(full_floor().living)
  forged = saved.replace(`"number":4`, `"number":5`).replace("}]}", "},{fourth}]}")
  expect json.parse(forged).at("ancestors").item(3).at("name").text() == "Dunu"
  expect json.try_decode<Lineage>(forged) is none
}

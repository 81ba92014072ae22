import ./stores { total }

fn totals(entries: [Entry]) -> List<Int> { Store.all.map(store => total(entries, store)) }

test "each kind of hard time costs a generation two of one store" {
  expect totals(dues([], Times {})) == [0, 0, 0]
  expect totals(dues([], Times { is_dry: true })) == [-2, 0, 0]
  expect totals(dues([], Times { has_empty_paths: true })) == [0, -2, 0]
  expect totals(dues([], Times { is_crowded: true })) == [0, 0, -2]
}

test "walls give and oaths take in each new life" {
  bequests = [
    Bequest { legacy: :storeroom, maker: 1 },
    Bequest { legacy: :promised_child, maker: 2 },
  ]
  expect totals(dues(bequests, Times {})) == [1, -1, 0]
}

test "a wall is paid for in grain, and an oath pays at once" {
  expect totals([Legacy.roof_room.first_entry()]) == [-2, 0, 0]
  expect totals([Legacy.last_at_feast.first_entry()]) == [0, 0, 3]
}

test "what has been ended gives and takes no more, and what has been kept goes on" {
  bequests = [
    Bequest { legacy: :storeroom, maker: 1, answer: :end },
    Bequest { legacy: :promised_child, maker: 1, answer: :end },
    Bequest { legacy: :buttress, maker: 2, answer: :keep },
    Bequest { legacy: :brick_debt, maker: 2, answer: :keep },
  ]
  expect dues(bequests, Times {}).size == 2
  expect totals(dues(bequests, Times {})) == [-1, 0, 1]
}

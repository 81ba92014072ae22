import ./stores { total }

fn totals(entries: [Entry]) -> List<Int> { Store.all.map(store => total(entries, store)) }

test "a generation uses one of each store, or two when the times are against it" {
  expect totals(dues([], Times {})) == [-1, -1, -1]
  expect totals(dues([], Times { is_dry: true })) == [-2, -1, -1]
  expect totals(dues([], Times { has_empty_paths: true })) == [-1, -2, -1]
  expect totals(dues([], Times { is_crowded: true })) == [-1, -1, -2]
}

test "walls give and obligations take in each new life" {
  bequests = [
    Bequest { legacy: :storeroom, maker: 1 },
    Bequest { legacy: :promised_child, maker: 2 },
  ]
  expect totals(dues(bequests, Times {})) == [0, -2, -1]
}

test "a wall is paid for in grain, and an oath pays at once" {
  expect totals([Legacy.roof_room.first_entry()]) == [-2, 0, 0]
  expect totals([Legacy.last_at_feast.first_entry()]) == [0, 0, 3]
}

fn entry(store: Store, amount: Int) -> Entry { Entry { reason: "", store, amount } }

test "each entry goes to its own store" {
  account = reckon(Stores {}, [entry(:grain, 2), entry(:kin, -1), entry(:standing, 3)])
  expect account.after == Stores { grain: 8, kin: 7, standing: 9 }
  expect account.shortfall == 0
}

test "grain and standing that aren't there are paid in kin" {
  poor = Stores { grain: 1, kin: 6, standing: 0 }
  account = reckon(poor, [entry(:grain, -3), entry(:standing, -1)])
  expect account.after == Stores { grain: 0, kin: 3, standing: 0 }
  expect account.shortfall == 3
}

test "a loss that a gain covers costs no kin, whichever comes first" {
  account = reckon(Stores { grain: 0 }, [entry(:grain, -2), entry(:grain, 2)])
  expect account.after == Stores { grain: 0 }
}

test "what the house can't hold is lost" {
  account = reckon(Stores { grain: 11 }, [entry(:grain, 4)])
  expect account.after.grain == 12
  expect Store.all.map(store => account.surplus(store)) == [3, 0, 0]
}

test "kin who leave to pay a shortfall aren't also counted as surplus" {
  account = reckon(Stores { grain: 0, kin: 12 }, [entry(:grain, -1), entry(:kin, 2)])
  expect account.after.kin == 12 and account.surplus(:kin) == 1
}

import json
import random
import ../testing/by_hand { as_dunu, dry, dry_and_crowded, hardest, life_ending }
import ../testing/drafts { Draft, draft_of }
import ../testing/players { Player, play_out, play_until }
import ./matter { Matter }
import ./saga { Saga }
import ./stores { Entry }
import ./times { Times }

// Whether a game that play could reach is refused once it has had this one change.
fn is_refused(saga: Saga, forge: fn(edit Draft)) -> Bool {
  var draft = draft_of(saga)
  expect draft.read() == saga
  forge(edit draft)
  draft.read() is none
}

fn dunu_facing() -> Saga { as_dunu(:facing(:empty_basket)) }

fn dunu_dead() -> Saga { as_dunu(:dead(hardest)) }

fn dunu_settled() -> Saga {
  var saga = dunu_facing()
  expect saga.play(:settle(:closed), 0)
  saga
}

// The fifth life is beginning. Besh, who built the drying wall, has been forgotten.
fn heir_born() -> Saga {
  var saga = dunu_dead()
  expect saga.play(:bury(2), 0)
  saga
}

test "a game reads back after every move" (player: Player, seed: u16) {
  var saga = Saga(), rng = random.new(seed)
  expect json.try_decode<Saga>(json.encode(saga)) == saga
  while player.move(saga, edit rng) is some(move) {
    expect saga.play(move, rng.below(1_000_000))
    expect json.try_decode<Saga>(json.encode(saga)) == saga
  }
}

test "a house can't have left before its eighth burial, or stay after it" {
  expect is_refused(Saga(), (edit it) => it.stage = :departed)
  expect is_refused(heir_born(), (edit it) => it.stage = :departed)
  expect is_refused(play_out(:seer, 0), (edit it) => it.stage = :facing(:empty_basket))
}

test "nothing can be answered before its hearing, or be left open on leaving" {
  expect is_refused(heir_born(), (edit it) => it.bequests[0].answer = :end)
  expect is_refused(dunu_dead(), (edit it) => it.bequests[0].answer = :keep)
  expect is_refused(play_out(:seer, 0), (edit it) => it.bequests[0].answer = :keep)
  expect is_refused(play_out(:seer, 0), (edit it) => it.stage = :departed)
}

test "a hearing can't come out of turn, or twice" {
  saga = life_ending(6, [2, 4, 5], [(1, :own_wall), (2, :storeroom), (2, :seed_debt)], Stores {})
  for other in [0, 2] {
    expect is_refused(saga, (edit it) => it.stage = :hearing(it.bequests[other]))
  }

  expect is_refused(saga, (edit it) => {
    it.bequests[1].answer = :keep
    it.stage = :hearing(it.bequests[1])
  })
}

test "an oath can't have been made by a life that's yet to come, or by nobody" {
  oath = Bequest { legacy: :seed_debt, maker: each(5, 9, 0, -1) }
  expect is_refused(dunu_facing(), (edit it) => it.bequests.push(oath))
}

test "a matter can't be faced if this life has met it, or if it has left something behind" {
  matter = each<Matter>(:painter, :first_wall, :roof_path)
  expect is_refused(dunu_facing(), (edit it) => it.stage = :facing(matter))
}

test "a wall can't be built twice, even if its builder is forgotten" {
  expect is_refused(heir_born(), (edit it) => it.bequests.push(it.bequests[1]))
  saga = play_until(:seer, 0, it => it.stage is :facing(_), from: heir_born())
  expect is_refused(saga, (edit it) => it.stage = :facing(:roof_path))
}

test "what the remembered left behind has to match their choices" {
  expect is_refused(dunu_facing(), (edit it) => it.bequests.truncate(1))
  wall = Bequest { legacy: :storeroom, maker: each(3, 4) }
  expect is_refused(dunu_facing(), (edit it) => it.bequests.push(wall))
}

test "a memory can't be lost, repeated, or at odds with its times" {
  expect is_refused(dunu_facing(), (edit it) => it.lineage.ancestors[2].memories.truncate(3))
  expect is_refused(
    dunu_facing(),
    (edit it) => it.lineage.ancestors[0].memories[1].went_well = false,
  )
  expect is_refused(dunu_facing(), (edit it) => it.lineage.living.memories[0].went_well = false)
  expect is_refused(dunu_dead(), (edit it) => {
    it.lineage.living.memories[2] = it.lineage.living.memories[1]
  })
}

test "a name can't be empty or too long" {
  name = each("", "Thirteen long")
  expect is_refused(dunu_facing(), (edit it) => it.lineage.living.name = name)
  expect is_refused(dunu_facing(), (edit it) => it.lineage.ancestors[0].name = name)
}

test "a stage has to come at its own point in a life" {
  expect is_refused(dunu_facing(), (edit it) => it.stage = :dead(hardest))
  expect is_refused(dunu_dead(), (edit it) => it.stage = :facing(:empty_basket))
  expect is_refused(heir_born(), (edit it) => {
    it.stage = :born(none)
    it.stores = Stores {}
  })

  expect is_refused(dunu_settled(), (edit it) => it.lineage.living.memories.reverse())
}

test "the times can't stand still, or turn by more than one tide" {
  expect is_refused(Saga(), (edit it) => it.lineage.living.times = dry)
  expect is_refused(heir_born(), (edit it) => it.lineage.living.times = dry_and_crowded)
  expect is_refused(heir_born(), (edit it) => it.lineage.living.times = Times {
    has_empty_paths: true,
  })

  expect is_refused(dunu_dead(), (edit it) => it.stage = :dead(Times {}))
}

test "the stores have to be what the account came to, and a house needs kin" {
  expect is_refused(each(Saga(), heir_born(), dunu_settled()), (edit it) => it.stores.grain = 12)
  expect is_refused(dunu_facing(), (edit it) => it.stores.kin = 0)
  :settled(_, account) = dunu_settled().stage else panic("it has been settled")
  expect is_refused(dunu_settled(), (edit it) => it.stage = :died_out(account))
}

test "an account has to add up, without amounts that would overflow" {
  :born(some(account)) = heir_born().stage else panic("a life has begun")
  var forged = copy account
  for amount in each<List<Int>>([1], [Int.max_value(), -Int.max_value()]) {
    forged.entries.push(Entry { reason: "A gift", store: :grain, amount })
  }

  expect is_refused(heir_born(), (edit it) => it.stage = :born(forged))
}

test "the tally can't count more than has happened" {
  expect is_refused(dunu_facing(), (edit it) => it.tally.settled = Int.max_value())
  expect is_refused(dunu_facing(), (edit it) => it.tally.went_well = 14)
  expect is_refused(dunu_facing(), (edit it) => it.tally.heeded = 14)
  expect is_refused(dunu_facing(), (edit it) => it.tally.heeded = 1)
}

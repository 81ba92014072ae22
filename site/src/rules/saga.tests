import json
import random
import ../testing/by_hand { holding, life_ending }
import ../testing/players { Player, at_death_of, play_out, play_until }

fn at_first_wall() -> Saga {
  var saga = Saga()
  expect saga.play(:begin("Ama"), 0)
  saga
}

test "a wall that goes well wins standing and costs grain" {
  var saga = at_first_wall()
  expect saga.play(:settle(:closed), 0)
  expect saga.stores == Stores { grain: 4, kin: 8, standing: 8 }
  expect saga.bequests == [Bequest { legacy: :own_wall, maker: 1 }]
}

test "a matter can't be settled twice" {
  var saga = at_first_wall()
  expect saga.play(:settle(:open), 0)
  expect not saga.play(:settle(:closed), 0)
  expect saga.stores == Stores { grain: 4, kin: 8, standing: 4 }
}

test "the founder's wall stands after the founder is forgotten" (seed: u16) {
  var saga = at_death_of(4, seed: seed)
  bequests = saga.bequests
  expect not saga.play(:bury(none), 0)
  expect saga.play(:bury(1), 0) and saga.play(:begin("Heir"), 0)
  expect saga.voices().map(advice => advice.speaker) == [2, 3, 4]
  expect saga.bequests == bequests and bequests[0].maker == 1
}

test "a name that has just been let go isn't offered to a later heir" {
  var saga = at_death_of(4)
  name = copy saga.lineage.ancestors[1].name
  expect saga.play(:bury(2), 0)
  saga = play_until(:seer, 0, it => it.stage is :dead(_), from: saga)
  for luck in 0..100 {
    var next = copy saga
    expect next.play(:bury(1), luck) and next.lineage.living.name != name
  }
}

test "once a name is forgotten, it's never in the game again" (player: Player, seed: u16) {
  var saga = Saga(), rng = random.new(seed), lost = List<Text>()
  while player.move(saga, edit rng) is some(move) {
    if move is :bury(some(number)) and saga.lineage.ancestor(number) is some(ancestor) {
      lost.push(json.encode(ancestor.name))
    }

    expect saga.play(move, rng.below(1_000_000))
    saved = json.encode(saga)
    for name in lost { expect not saved.contains(name) }
  }
}

test "a house that lasts has eight lives of four matters, and builds nothing twice" (seed: u16) {
  saga = play_out(:seer, seed)
  expect is_ruined_by_oaths(saga) or (saga.stage is :left(_) and saga.tally.settled == 32)
  expect saga.tally.went_well == saga.tally.settled and saga.tally.misled == 0
  expect Set.of(saga.bequests.map(bequest => bequest.legacy)).size == saga.bequests.size
}

// The house swore oaths, and had to answer for what it had left before it died.
fn is_ruined_by_oaths(saga: Saga) -> Bool {
  saga.stage is :died_out(_)
    and saga.bequests.any(bequest => bequest.legacy.kind == :oath)
    and saga.bequests.any(bequest => bequest.answer is not none)
}

test "oaths can ruin a house in which every matter went well" {
  saga = play_out(:seer, 662)
  expect is_ruined_by_oaths(saga) and saga.tally.settled == 28 and saga.tally.went_well == 28
}

test "an oath that's put off takes in each later life, isn't heard again, and is paid on leaving" {
  var saga = life_ending(5, [2, 3, 4], [(1, :brick_debt)], holding(5, 7, 6))
  expect saga.play(:answer(:keep), 0) and not saga.play(:answer(:end), 0)
  var taken = List<Int>()
  for life in 6..=9 {
    saga = play_until(
      :seer,
      1,
      it => it.stage is :hearing(_) or it.lineage.living.number == life,
      from: saga,
    )
    :born(some(account)) | :left(account) = saga.stage else panic("the house should go on")
    expect account.entries[0].reason.contains("Barley") and account.entries[0].store == :grain
    taken.push(account.entries[0].amount)
  }

  expect taken == [-1, -1, -1, -6]
}

test "a game ends early only when no kin are left" (player: Player, seed: u16) {
  saga = play_out(player, seed)
  expect (saga.stage is :died_out(_)) == (saga.stores.kin == 0)
}

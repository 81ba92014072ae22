import json
import random
import ../testing/by_hand { holding, life_ending }
import ../testing/players { Forgetting, Player, at_death_of, play_out, play_until }
import ./estate { Legacy }

fn at_first_wall() -> Saga {
  var saga = Saga()
  expect saga.play(:begin("Ama"), 0)
  saga
}

test "a wall that goes well wins standing and costs grain" {
  var saga = at_first_wall()
  expect saga.play(:settle(:closed), 0)
  expect saga.stores == Stores { grain: 4, kin: 8, standing: 8 }
  expect saga.bequests == [Bequest { legacy: :own_wall, maker: 1 }]
}

test "a matter can't be settled twice" {
  var saga = at_first_wall()
  expect saga.play(:settle(:open), 0)
  expect not saga.play(:settle(:closed), 0)
  expect saga.stores == Stores { grain: 4, kin: 8, standing: 4 }
}

test "the founder's wall stands after the founder is forgotten" (seed: u16) {
  var saga = at_death_of(4, seed: seed)
  bequests = saga.bequests
  expect not saga.play(:bury(none), 0)
  expect saga.play(:bury(1), 0) and saga.play(:begin("Heir"), 0)
  expect saga.voices().map(advice => advice.speaker) == [2, 3, 4]
  expect saga.bequests == bequests and bequests[0].maker == 1
}

test "a name that has just been let go isn't offered to a later heir" {
  var saga = at_death_of(4)
  name = copy saga.lineage.ancestors[1].name
  expect saga.play(:bury(2), 0)
  saga = play_until(:seer, 0, it => it.stage is :dead(_), from: saga)
  for luck in 0..100 {
    var next = copy saga
    expect next.play(:bury(1), luck) and next.lineage.living.name != name
  }
}

test "once a name is forgotten, it's never in the game again" (player: Player, seed: u16) {
  var saga = Saga(), rng = random.new(seed), lost = List<Text>()
  while player.move(saga, edit rng) is some(move) {
    if move is :bury(some(number)) and saga.lineage.ancestor(number) is some(ancestor) {
      lost.push(json.encode(ancestor.name))
    }

    expect saga.play(move, rng.below(1_000_000))
    saved = json.encode(saga)
    for name in lost { expect not saved.contains(name) }
  }
}

test "a house that lasts has eight lives of four matters, and builds nothing twice" (seed: u16) {
  saga = play_out(:seer, seed)
  expect is_ruined_by_oaths(saga) or (saga.stage is :left(_) and saga.tally.settled == 32)
  expect saga.tally.went_well == saga.tally.settled and saga.tally.misled == 0
  expect Set.of(saga.bequests.map(bequest => bequest.legacy)).size == saga.bequests.size
}

// The house swore oaths, and had to answer for what it had left before it died.
fn is_ruined_by_oaths(saga: Saga) -> Bool {
  saga.stage is :died_out(_)
    and saga.bequests.any(bequest => bequest.legacy.kind == :oath)
    and saga.bequests.any(bequest => bequest.answer is not none)
}

test "oaths can ruin a house in which every matter went well" {
  saga = play_out(:seer, 662)
  expect is_ruined_by_oaths(saga) and saga.tally.settled == 28 and saga.tally.went_well == 28
}

test "an oath that's put off takes in each later life, isn't heard again, and is paid on leaving" {
  var saga = life_ending(5, [2, 3, 4], [(1, :brick_debt)], holding(5, 7, 6))
  expect saga.play(:answer(:keep), 0) and not saga.play(:answer(:end), 0)
  var taken = List<Int>()
  for life in 6..=9 {
    saga = play_until(
      :seer,
      1,
      it => it.stage is :hearing(_) or it.lineage.living.number == life,
      from: saga,
    )
    :born(some(account)) | :left(account) = saga.stage else panic("the house should go on")
    expect account.entries[0].reason.contains("Barley") and account.entries[0].store == :grain
    taken.push(account.entries[0].amount)
  }

  expect taken == [-1, -1, -1, -6]
}

// What each wall and oath was last said to be waiting for has to be what comes.
test "everything comes up just when it was said that it would" (player: Player, seed: u16) {
  var saga = Saga(), rng = random.new(seed), foretold = Map<Legacy, Prospect?>()
  while player.move(saga, edit rng) is some(move) {
    for bequest in saga.bequests {
      expect foretold.get_or_insert(bequest.legacy, saga.prospect(bequest))
        == saga.prospect(bequest)
    }

    if saga.stage is :hearing(bequest) {
      due = Prospect.until_hearing(bequest.legacy.lasting_entry(), saga.lineage.living.number)
      expect foretold.swap_remove(bequest.legacy) == some(some(due))
    }

    if saga.stage is :dead(_) and saga.lineage.living.number == lives {
      for bequest in saga.bequests {
        waits = saga.prospect(bequest) is some(:until_leaving(_) | :only_on_leaving(_))
        expect waits == bequest.holds()
      }
    }

    expect saga.play(move, rng.below(1_000_000))
  }
}

test "a game ends early only when no kin are left" (player: Player, seed: u16) {
  saga = play_out(player, seed)
  expect (saga.stage is :died_out(_)) == (saga.stores.kin == 0)
}

test "a game reads back from its saved text" (player: Player, seed: u16, matters: u8) {
  saga = play_until(player, seed, it => it.tally.settled == matters % 33)
  expect json.try_decode<Saga>(json.encode(saga)) == saga
}

test "all that is ever said matches a diary of what the player did" (player: Player, seed: u16) {
  var saga = Saga(), rng = random.new(seed)
  var diary = List<(Int, Matter, Way, Bool)>(), lost = List<Int>()
  while player.move(saga, edit rng) is some(move) {
    before = saga
    for advice in saga.voices() {
      expect diary.has(
        (advice.speaker, advice.memory.matter, advice.memory.way, advice.stance == :urges)
      )
      expect not lost.has(advice.speaker)
    }

    expect saga.play(move, rng.below(1_000_000))
    if move is :bury(some(number)) { lost.push(number) }
    if (before.stage, move, saga.stage) is (:facing(matter), :settle(way), :settled(_, account)) {
      diary.push((before.lineage.living.number, matter, way, account.entries[0].amount > 0))
    }
  }
}

fn survivors(player: Player, forgetting: Forgetting, games: Int = 100) -> Int {
  List
    .filled_by(games, seed => play_until(player, seed, _ => false, forgetting: forgetting))
    .count(saga => saga.stage is :left(_))
}

test "weighing advice against the times does far better than obeying it" {
  expect survivors(:seer, :at_random) >= 98
  expect survivors(:thinker, :at_random) >= 55
  expect 10 <= survivors(:pious, :at_random) <= 25
  expect survivors(:fool, :at_random) == 0
}

test "keeping witnesses does better than forgetting them" {
  set_time_limit(120s)
  expect 335 <= survivors(:thinker, :keeping_witnesses, games: 500) <= 375
  expect 250 <= survivors(:thinker, :losing_witnesses, games: 500) <= 290
}

import random
import ../../testing/players { Player }

test "all that is ever said matches a diary of what the player did" (player: Player, seed: u16) {
  var saga = Saga(), rng = random.new(seed)
  var diary = List<(Int, Matter, Way, Bool)>(), lost = List<Int>()
  while player.move(saga, edit rng) is some(move) {
    before = saga
    for advice in saga.voices() {
      expect diary.has(
        (advice.speaker, advice.memory.matter, advice.memory.way, advice.stance == :urges)
      )
      expect not lost.has(advice.speaker)
    }

    expect saga.play(move, rng.below(1_000_000))
    if move is :bury(some(number)) { lost.push(number) }
    if (before.stage, move, saga.stage) is (:facing(matter), :settle(way), :settled(_, account)) {
      diary.push((before.lineage.living.number, matter, way, account.entries[0].amount > 0))
    }
  }
}

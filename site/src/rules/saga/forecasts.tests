import random
import ../../testing/players { Player }

// What each wall and oath was last said to be waiting for has to be what comes.
test "everything comes up just when it was said that it would" (player: Player, seed: u16) {
  var saga = Saga(), rng = random.new(seed), foretold = Map<Legacy, Prospect?>()
  while player.move(saga, edit rng) is some(move) {
    for bequest in saga.bequests {
      expect foretold.get_or_insert(bequest.legacy, saga.prospect(bequest))
        == saga.prospect(bequest)
    }

    if saga.stage is :hearing(bequest) {
      due = Prospect.until_hearing(bequest.legacy.lasting_entry(), saga.lineage.living.number)
      expect foretold.swap_remove(bequest.legacy) == some(some(due))
    }

    if saga.stage is :dead(_) and saga.lineage.living.number == lives {
      for bequest in saga.bequests {
        waits = saga.prospect(bequest) is some(:until_leaving(_) | :only_on_leaving(_))
        expect waits == bequest.holds()
      }
    }

    expect saga.play(move, rng.below(1_000_000))
  }
}

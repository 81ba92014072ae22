// What is true of any game that has really been played. The claims on `Saga` are written in these
// words, and a saved game is tested against them as it's read.
import ./chance
import ./estate { Bequest }
import ./hearing { lives_until_heard }
import ./lineage { Life, lives, matters_in_a_life }
import ./names { longest_name }
import ./stage { Stage }
import ./stores { Stores }

// Each stage comes at its own point in a life.
pub spec fn fits_life(stage: Stage, life: Life) -> Bool {
  matters = life.memories.size
  match stage {
    :born(account) => matters == 0 and (account is none) == (life.number == 1)
    :facing(_) => matters < matters_in_a_life
    :settled(memory, _) => matters <= matters_in_a_life and life.memories.last() == memory
    :hearing(_) | :heard(..) => matters == matters_in_a_life
    :dead(coming) => matters == matters_in_a_life and chance.can_follow(life, coming)
    :left(_) | :departed => matters == 0
    :died_out(_) => matters <= matters_in_a_life
  }
}

// The stores are what the account on show came to, and the house goes on only while it has kin.
pub spec fn fits_stores(stage: Stage, stores: Stores) -> Bool {
  match stage {
    :born(none) => stores == Stores {}
    :born(some(account)) | :left(account) =>
      account.adds_up() and stores == account.after and stores.kin > 0
    :settled(_, account) | :heard(_, account) => account.adds_up() and stores == account.after
    :died_out(account) => account.adds_up() and stores == account.after and stores.kin == 0
    :facing(_) | :hearing(_) | :dead(_) | :departed => stores.kin > 0
  }
}

// Nothing is answered before its hearing, the hearing on show is one of this life's, and leaving
// ends everything. A hearing that's past may have no answer, if the game was saved before there
// were any.
pub spec fn fits_hearings(stage: Stage, bequests: [Bequest], life: Int) -> Bool {
  if life > lives {
    return every bequest in bequests {
      if stage == :departed { bequest.answer is none } else { bequest.answer == :end }
    }
  }

  reached = if stage is :born(_) | :facing(_) | :settled(..) { life - 1 } else { life }
  (every bequest in bequests {
    bequest.answer is none or bequest.maker + lives_until_heard <= reached
  })
    and match stage {
      :hearing(bequest) => bequests.first_where(
        it => it.answer is none and it.maker + lives_until_heard == life
      ) == bequest
      :heard(bequest, _) => bequests.has(bequest)
        and bequest.answer is not none
        and bequest.maker + lives_until_heard == life
      else => true
    }
}

// The life has a name, met no matter twice, remembers each as its times decided it, and left behind
// just what its choices promised.
pub spec fn rings_true(life: Life, bequests: [Bequest]) -> Bool {
  memories = life.memories
  1 <= life.name.char_count() <= longest_name
    and (every later in 0..memories.size {
      every earlier in 0..later { memories[earlier].matter != memories[later].matter }
    })
    and (every memory in memories {
      memory.went_well == memory.matter.goes_well(memory.way, life.times)
    })
    and (every memory in memories {
      if memory.legacy() is some(legacy) {
        any bequest in bequests { bequest.legacy == legacy and bequest.maker == life.number }
      }
    })
    and (every bequest in bequests {
      if bequest.maker == life.number {
        any memory in memories { memory.legacy() == bequest.legacy }
      }
    })
}

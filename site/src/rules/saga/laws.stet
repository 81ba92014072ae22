// What every move is proved to do, by subject. Each law is about a move that's allowed, since any
// other changes nothing.
//
// The figures here are written out on purpose: 8 lives, 4 matters in a life, 4 lives until a
// hearing, 3 graves, and the prices. If a law used the code's constants, such as `lives`, a slip in
// one would change the law along with the game, and nothing would show it.
part of saga

// A claim can't call `play`, which edits, so the laws and the proofs call this.
fn Saga.after(self, move: Move, luck: Int) -> Saga {
  var next = self
  _ = next.play(move, luck)
  next
}

// Each stage takes one kind of move. Any way or answer can be chosen, and so can any of the three
// to forget.
spec fn is_allowed(saga: Saga, move: Move) -> Bool {
  ancestors = saga.lineage.ancestors
  match (saga.stage, move) {
    (:born(_), :begin(name)) => saga.lineage.name_fault(name) is none
    (:facing(_), :settle(_)) | (:settled(..), :go_on) => true
    (:hearing(_), :answer(_)) | (:heard(..), :go_on) => true
    (:dead(_), :bury(none)) => ancestors.size < 3
    (:dead(_), :bury(some(number))) => ancestors.size == 3
      and any ancestor in ancestors { ancestor.number == number }
    else => false
  }
}

pub proof fn law_of_stages(before: Saga, move: Move, luck: Int) {
  require is_allowed(before, move)

  spec after = before.after(move, luck)
  claim comes_next(before, after)

  // What's left to chance keeps to the rules for dealing matters and for turning tides.
  claim if after.stage is :facing(matter) {
    chance.is_due(matter.story.topic, after.lineage.living)
  }

  claim if after.stage is :dead(coming) { chance.turns_nothing_back(after.lineage, coming) }
}

// A life has four matters and then its hearings, and the house leaves after its eighth life. It
// ends sooner only if it has no kin left, and then it shows the account that took the last of them.
spec fn comes_next(before: Saga, after: Saga) -> Bool {
  life = before.lineage.living
  match before.stage {
    :born(_) => after.stage is :facing(_)
    :facing(_) =>
      after.stage is :settled(memory, _) and after.lineage.living.memories.last() == memory
    :hearing(_) => after.stage is :heard(..)
    :settled(_, account) | :heard(_, account) if after.stores.kin == 0 =>
      after.stage == :died_out(account)
    :settled(..) if life.memories.size < 4 => after.stage is :facing(_)
    :settled(..) | :heard(..) => match before.bequests.first_where(
      it => it.answer is none and it.maker + 4 == life.number
    ) {
      some(bequest) => after.stage == :hearing(bequest)
      none => after.stage is :dead(_)
    }
    :dead(_) if after.stores.kin == 0 => after.stage is :died_out(_)
    :dead(_) if life.number >= 8 => after.stage is :left(_)
    :dead(_) => after.stage is :born(some(_))
    :left(_) | :departed | :died_out(_) => false
  }
}

pub proof fn law_of_the_living(before: Saga, move: Move, luck: Int) {
  require is_allowed(before, move)

  spec life = before.lineage.living
  spec living = before.after(move, luck).lineage.living

  // A life keeps its number and its times, and the heir gets the times that the funeral foretold.
  claim (living.number, living.times) == match before.stage {
    :dead(coming) => (life.number + 1, coming)
    else => (life.number, life.times)
  }

  // It's named once, before its first matter, and takes that name to its grave.
  claim match move {
    :begin(name) => living.name == tidied(name)
    :bury(_) => true
    else => living.name == life.name
  }

  // A memory is only ever made by settling the matter at hand, and says truly how that went.
  claim living.memories == match (before.stage, move) {
    (:facing(matter), :settle(way)) =>
      life.memories + [Memory { matter, way, went_well: matter.goes_well(way, life.times) }]
    (:dead(_), :bury(_)) => []
    else => life.memories
  }
}

pub proof fn law_of_the_dead(before: Saga, move: Move, luck: Int) {
  require is_allowed(before, move)

  spec life = before.lineage.living
  spec after = before.after(move, luck)

  // An ancestor is a life just as it was played, and the life that has just ended becomes one.
  claim if move is :bury(_) {
    after.lineage.ancestors.last() == life and every ancestor in after.lineage.ancestors {
      before.lineage.ancestors.has(ancestor) or ancestor == life
    }
  } else {
    after.lineage.ancestors == before.lineage.ancestors
  }

  // Only the ancestor who is chosen is forgotten, and nobody who is forgotten comes back.
  claim every number: Int {
    after.lineage.has_forgotten(number)
      == (before.lineage.has_forgotten(number) or move == :bury(number))
  }

  // Settling a matter doesn't change a word of what was said about it.
  claim if move is :settle(_) { after.voices() == before.voices() }
}

pub proof fn law_of_walls_and_oaths(before: Saga, move: Move, luck: Int) {
  require is_allowed(before, move)

  spec life = before.lineage.living
  spec after = before.after(move, luck)

  // A wall or an oath comes only from a choice that promised it, and is changed only by the
  // answer at its own hearing, or by leaving, which ends them all.
  claim after.bequests == match (before.stage, move) {
    (:facing(matter), :settle(way)) if matter.story.choice(way).leaves is some(legacy) =>
      before.bequests + [Bequest { legacy, maker: life.number }]
    (:hearing(heard), :answer(answer)) =>
      before.bequests.map(it => if it == heard { Bequest { ..it, answer } } else { it })
    (_, :bury(_)) if life.number == 8 => before.bequests.map(it => Bequest { ..it, answer: :end })
    else => before.bequests
  }

  // Until the house leaves, nothing stops giving or taking unless the player has just said so.
  claim every bequest in before.bequests {
    after.bequests.any(it => it.legacy == bequest.legacy and it.holds() == bequest.holds())
      or (before.stage == :hearing(bequest) and move == :answer(:end))
      or after.lineage.living.number > 8
  }

  // Nobody comes twice about the same thing, or in the wrong life.
  claim if after.stage is :hearing(bequest) {
    bequest.answer is none
      and after.bequests.has(bequest)
      and after.lineage.living.number == bequest.maker + 4
  }
}

pub proof fn law_of_the_stores(before: Saga, move: Move, luck: Int) {
  require is_allowed(before, move)

  spec life = before.lineage.living
  spec after = before.after(move, luck)

  // The stores change only by an account that the player is shown. There's one for each matter, one
  // for each hearing and one for each burial.
  claim if move is :settle(_) | :answer(_) | :bury(_) {
    after.stage.account() is some(account)
      and account == reckon(before.stores, account.entries)
      and after.stores == account.after
  } else {
    after.stores == before.stores
  }

  // A matter's account has just what the choice was said to bring.
  claim if after.stage is :settled(memory, account) {
    every store: Store {
      net(account.entries, store) == yield_of(memory, custom(before.voices(), memory.way), store)
    }
  }

  // An answer costs what it was shown to cost.
  claim if (before.stage, move) is (:hearing(bequest), :answer(answer)) {
    after.stage == :heard(Bequest { ..bequest, answer }, before.account_of_answer(bequest, answer))
  }

  // The heir's dues are what the funeral listed. All that still holds counts in them, whoever has
  // just been forgotten, and so do the heir's own times.
  claim if before.stage is :dead(coming) and life.number < 8 {
    after.stage.account() == before.account_of_dues(coming)
      and after.stage.account()
        == reckon(before.stores, dues(before.bequests, after.lineage.living.times))
  }

  // Leaving costs what the last funeral showed.
  claim if move is :bury(forgotten) and life.number == 8 {
    after.stage.account() == before.account_of_leaving(forgotten)
  }
}

// Two are at stake, and custom is paid in standing. A wall costs two grain, and an oath pays three.
spec fn yield_of(memory: Memory, regard: Int, store: Store) -> Int {
  story = memory.matter.story
  stake = if store != story.topic.stake { 0 } else if memory.went_well { 2 } else { -2 }
  price = match story.choice(memory.way).leaves {
    some(legacy) if legacy.kind == :wall and store == :grain => -2
    some(legacy) if legacy.kind == :oath and store == legacy.store => 3
    else => 0
  }

  stake + price + (if store == :standing { regard } else { 0 })
}

// The tally that's shown at the end counts what really happened.
pub proof fn law_of_the_tally(before: Saga, move: Move, luck: Int) {
  require is_allowed(before, move)

  spec after = before.after(move, luck)
  claim if after.stage is :settled(memory, _) {
    counts(before.tally, after.tally, memory.went_well, custom(before.voices(), memory.way) > 0)
  } else {
    after.tally == before.tally
  }
}

// Every ancestor, wall and oath of an earlier game is still here, and so is all that its last life
// has lived through.
pub spec fn Saga.keeps_all_of(self, earlier: Saga) -> Bool {
  life = earlier.lineage.living
  (every ancestor in earlier.lineage.ancestors { @lineage.ancestors.has(ancestor) })
    and (every bequest in earlier.bequests { lives_on(bequest, @bequests) })
    and (@lineage.ancestors.has(life)
      or every memory in life.memories { @lineage.living.memories.has(memory) })
}

// It's still there under its maker's number. If it was heard it stays heard, and if it was ended it
// stays ended.
spec fn lives_on(bequest: Bequest, later: [Bequest]) -> Bool {
  any other in later {
    other.legacy == bequest.legacy
      and other.maker == bequest.maker
      and (bequest.answer is none or other.answer == bequest.answer or other.answer == :end)
  }
}

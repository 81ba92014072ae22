// A whole game. `Saga.play` is the only way to change one, so its claims cover every history.
import json { Json }
import random { Rng }
import ./chance
import ./counsel { Advice, Stance, advise, counsel, custom, is_true_to, who_said }
import ./estate { Answer, Bequest, Legacy, dues }
import ./hearing {
  Prospect, Testimony, is_makers_own, lives_until_heard, next_hearing, price, price_in, testimony,
}
import ./lineage { Life, Lineage, Memory, lives, matters_in_a_life }
import ./matter { Matter }
import ./names { tidied }
import ./plausible { fits_hearings, fits_life, fits_stores, rings_true }
import ./stage { Stage, bequest_at_hand, matter_at_hand }
import ./stores { Account, Entry, Store, Stores, net, reckon }
import ./story { Way }
import ./tally { Tally, counts }
import ./times { Times }

part saga/voices, saga/forecasts, saga/proofs

// What a matter wins when it goes well, and loses when it goes badly.
pub const stakes = 2

pub type Move = begin(name: Text) | settle(Way) | answer(Answer) | go_on | bury(forgotten: Int?)

pub type Saga {
  pub readonly lineage: Lineage,
  pub readonly bequests: List<Bequest> = [],
  pub readonly stores: Stores = Stores {},
  pub readonly stage: Stage = :born(none),
  pub readonly tally: Tally = Tally {},
}
  // Every move is proved to keep these, and a saved game that breaks one isn't read.
  // The house leaves when its last life has been buried, and no sooner.
  claim @lineage.living.number <= lives + 1
  claim if @lineage.living.number == lives + 1 { @stage.is_over() } else { not @stage.has_lasted() }
  // Nobody dies without something to tell, so every ancestor has advice to give.
  claim every ancestor in @lineage.ancestors { ancestor.memories.size == matters_in_a_life }
  claim fits_life(@stage, @lineage.living)
  claim fits_stores(@stage, @stores)
  // The matter at hand is still to be settled.
  claim if @stage is :facing(matter) { chance.is_open(matter, @lineage.living, @bequests) }
  claim fits_hearings(@stage, @bequests, @lineage.living.number)
  // The times turn as they should.
  claim if @lineage.ancestors.last() is some(parent) {
    chance.can_follow(parent, @lineage.living.times)
  } else {
    @lineage.living.times == Times {}
  }
  // Nothing is built or sworn twice, or by someone who is yet to be born.
  claim every bequest in @bequests { 1 <= bequest.maker <= @lineage.living.number }
  // allow(slow-guard): there are 14 legacies, so a longer list is refused by its 15th.
  claim every later in 0..@bequests.size {
    every earlier in 0..later { @bequests[earlier].legacy != @bequests[later].legacy }
  }
  // allow(slow-guard): the claims above have limited the memories and the bequests.
  claim rings_true(@lineage.living, @bequests)
    and every ancestor in @lineage.ancestors { rings_true(ancestor, @bequests) }
  // The tally counts each matter once.
  claim @tally.settled
    == (@lineage.living.number - 1) * matters_in_a_life + @lineage.living.memories.size
  claim 0 <= @tally.went_well <= @tally.settled - @tally.misled
  claim 0 <= @tally.misled <= @tally.heeded <= @tally.settled
  // No method, even one that's added later, takes a wall out of the mound, reopens what has been
  // answered or brings back the forgotten.
  claim every pub method {
    (every bequest in old @bequests { lives_on(bequest, @bequests) })
      and (every number: Int {
        if (old @lineage).has_forgotten(number) { @lineage.has_forgotten(number) }
      })
  }

pub Saga is Json

// It's still there under its maker's number. If it was heard it stays heard, and if it was ended it
// stays ended.
spec fn lives_on(bequest: Bequest, later: [Bequest]) -> Bool {
  any other in later {
    other.legacy == bequest.legacy
      and other.maker == bequest.maker
      and (bequest.answer is none or other.answer == bequest.answer or other.answer == :end)
  }
}

pub fn Saga.new() -> Saga { Saga { lineage: Lineage("Ama") } }

// Returns false if the move can't be made now. `luck` seeds whatever is left to chance.
pub fn Saga.play(edit self, move: Move, luck: Int) -> Bool {
  spec before = old self
  claim never panics
  claim result == is_allowed(before, move)
  claim if result { comes_next(before, self) } else { self == before }

  // A life keeps its number and its times, and the heir gets the times that the funeral foretold.
  spec life = before.lineage.living
  claim (@lineage.living.number, @lineage.living.times) == match before.stage {
    :dead(coming) if result => (life.number + 1, coming)
    else => (life.number, life.times)
  }

  // It's named once, before its first matter, and takes that name to its grave.
  claim match move {
    :begin(name) if result => @lineage.living.name == tidied(name)
    :bury(_) if result => true
    else => @lineage.living.name == life.name
  }

  // What's left to chance keeps to the rules for dealing matters and for turning tides.
  claim if result and @stage is :facing(matter) {
    chance.is_due(matter.story.topic, @lineage.living)
  }

  claim if result and @stage is :dead(coming) { chance.turns_nothing_back(@lineage, coming) }

  // Settling a matter doesn't change a word of what was said about it.
  claim if move is :settle(_) { @voices() == before.voices() }

  // Nothing that a move does depends on whose word a life took.
  claim who_said never called

  // A memory is only ever made by settling the matter at hand, and says truly how that went.
  claim @lineage.living.memories == match (before.stage, move) {
    (:facing(matter), :settle(way)) =>
      life.memories + [Memory { matter, way, went_well: matter.goes_well(way, life.times) }]
    (:dead(_), :bury(_)) if result => []
    else => life.memories
  }

  // An ancestor is a life just as it was played, and the life that has just ended becomes one.
  claim if result and move is :bury(_) {
    @lineage.ancestors.last() == life and every ancestor in @lineage.ancestors {
      before.lineage.ancestors.has(ancestor) or ancestor == life
    }
  } else {
    @lineage.ancestors == before.lineage.ancestors
  }

  // Only the ancestor who is chosen is forgotten, and nobody who is forgotten comes back.
  claim every number: Int {
    @lineage.has_forgotten(number)
      == (before.lineage.has_forgotten(number) or (result and move == :bury(number)))
  }

  // No other move loses anything that has been played.
  claim move is :bury(some(_)) or @keeps_all_of(before)

  // A wall or an obligation comes only from a choice that promised it, and is changed only by the
  // answer at its own hearing, or by leaving, which ends them all.
  spec leaves = result and move is :bury(_) and life.number == lives
  claim @bequests == match (before.stage, move) {
    (:facing(matter), :settle(way)) if matter.story.choice(way).leaves is some(legacy) =>
      before.bequests + [Bequest { legacy, maker: life.number }]
    (:hearing(heard), :answer(answer)) =>
      before.bequests.map(it => if it == heard { Bequest { ..it, answer } } else { it })
    _ if leaves => before.bequests.map(it => Bequest { ..it, answer: :end })
    else => before.bequests
  }

  // Until the house leaves, nothing stops giving or taking unless the player has just said so, and
  // nobody comes twice about the same thing, or in the wrong life.
  claim every bequest in before.bequests {
    @bequests.any(it => it.legacy == bequest.legacy and it.holds() == bequest.holds())
      or (before.stage == :hearing(bequest) and move == :answer(:end))
      or @lineage.living.number == 9
  }

  claim if @stage is :hearing(bequest) {
    bequest.answer is none
      and @bequests.has(bequest)
      and @lineage.living.number == bequest.maker + 4
  }

  // The stores change only by an account that the player is shown. There's one for each matter, one
  // for each hearing, one for leaving, and one for each new life, in which all that still holds
  // counts, whoever has just been forgotten.
  spec begins_a_life = result and move is :bury(_) and life.number < lives
  claim if begins_a_life {
    @stage.account() == reckon(before.stores, dues(before.bequests, @lineage.living.times))
  }

  claim if result and move is :settle(_) | :answer(_) | :bury(_) {
    @stage.account() is some(account)
      and account == reckon(before.stores, account.entries)
      and @stores == account.after
  } else {
    @stores == before.stores
  }

  // A matter's account has just what the choice was said to bring.
  claim if result and @stage is :settled(memory, account) {
    every store: Store {
      net(account.entries, store) == yield_of(memory, custom(before.voices(), memory.way), store)
    }
  }

  // The heir's dues are what the funeral listed.
  claim if begins_a_life and before.stage is :dead(coming) {
    @stage.account() == before.account_of_dues(coming)
  }

  // An answer costs what it was shown to cost.
  claim if (before.stage, move) is (:hearing(bequest), :answer(answer)) {
    @stage == :heard(Bequest { ..bequest, answer }, before.account_of_answer(bequest, answer))
  }

  // Leaving costs what the last funeral showed.
  claim if leaves and move is :bury(forgotten) {
    @stage.account() == before.account_of_leaving(forgotten)
  }

  // The tally that's shown at the end counts what really happened.
  claim if result and @stage is :settled(memory, _) {
    counts(before.tally, @tally, memory.went_well, custom(before.voices(), memory.way) > 0)
  } else {
    @tally == before.tally
  }

  var rng = random.new(luck)
  match (copy @stage, move) {
    (:born(_), :begin(name)) if @lineage.name_fault(name) is none => @begin(name, edit rng)
    (:facing(matter), :settle(way)) => @settle(matter, way)
    (:hearing(bequest), :answer(answer)) => @answer(bequest, answer)
    (:settled(_, account) | :heard(_, account), :go_on) => @stage = @stage_after(account, edit rng)
    (:dead(coming), :bury(forgotten)) if @lineage.can_bury(forgotten) => {
      @bury(forgotten, coming, edit rng)
    }
    else => return false
  }

  true
}

// Each stage takes one kind of move. Any way or answer can be chosen, and so can any of the three
// to forget.
spec fn is_allowed(saga: Saga, move: Move) -> Bool {
  ancestors = saga.lineage.ancestors
  match (saga.stage, move) {
    (:born(_), :begin(name)) => saga.lineage.name_fault(name) is none
    (:facing(_), :settle(_)) | (:settled(..), :go_on) => true
    (:hearing(_), :answer(_)) | (:heard(..), :go_on) => true
    (:dead(_), :bury(none)) => ancestors.size < 3
    (:dead(_), :bury(some(number))) => ancestors.size == 3
      and any ancestor in ancestors { ancestor.number == number }
    else => false
  }
}

// A life has four matters and then its hearings, and the house leaves after its eighth life. It
// ends sooner only if it has no kin left, and then it shows the account that took the last of them.
spec fn comes_next(before: Saga, after: Saga) -> Bool {
  life = before.lineage.living
  match before.stage {
    :born(_) => after.stage is :facing(_)
    :facing(_) =>
      after.stage is :settled(memory, _) and after.lineage.living.memories.last() == memory
    :hearing(_) => after.stage is :heard(..)
    :settled(_, account) | :heard(_, account) if after.stores.kin == 0 =>
      after.stage == :died_out(account)
    :settled(..) if life.memories.size < 4 => after.stage is :facing(_)
    :settled(..) | :heard(..) => match before.bequests.first_where(
      it => it.answer is none and it.maker + 4 == life.number
    ) {
      some(bequest) => after.stage == :hearing(bequest)
      none => after.stage is :dead(_)
    }
    :dead(_) if after.stores.kin == 0 => after.stage is :died_out(_)
    :dead(_) if life.number >= 8 => after.stage is :left(_)
    :dead(_) => after.stage is :born(some(_))
    :left(_) | :departed | :died_out(_) => false
  }
}

// Two are at stake, and custom is paid in standing. A wall costs two grain, and an oath pays three.
spec fn yield_of(memory: Memory, regard: Int, store: Store) -> Int {
  story = memory.matter.story
  stake = if store != story.topic.stake { 0 } else if memory.went_well { 2 } else { -2 }
  price = match story.choice(memory.way).leaves {
    some(legacy) if legacy.kind == :wall and store == :grain => -2
    some(legacy) if legacy.kind == :obligation and store == legacy.store => 3
    else => 0
  }

  stake + price + (if store == :standing { regard } else { 0 })
}

// Every ancestor, wall and oath of an earlier game is still here, and so is all that its last life
// has lived through.
pub spec fn Saga.keeps_all_of(self, earlier: Saga) -> Bool {
  life = earlier.lineage.living
  (every ancestor in earlier.lineage.ancestors { @lineage.ancestors.has(ancestor) })
    and (every bequest in earlier.bequests { lives_on(bequest, @bequests) })
    and (@lineage.ancestors.has(life)
      or every memory in life.memories { @lineage.living.memories.has(memory) })
}

fn Saga.begin(edit self, name: Str, edit rng: Rng) {
  require @stage is :born(_) and @lineage.name_fault(name) is none

  @lineage.rename(tidied(name))
  @stage = :facing(chance.next_matter(@lineage, @bequests, edit rng))
}

fn Saga.settle(edit self, matter: Matter, way: Way) {
  require @stage == :facing(matter)

  memory = Memory { matter, way, went_well: matter.goes_well(way, @lineage.living.times) }
  regard = custom(counsel(@lineage, matter), way)
  account = reckon(@stores, consequences(memory, regard))
  if matter.story.choice(way).leaves is some(legacy) {
    @bequests.push(Bequest { legacy, maker: @lineage.living.number })
  }

  @tally.count(memory.went_well, regard > 0)
  @lineage.record(memory)
  @stores = account.after
  @stage = :settled(memory, account)
}

fn consequences(memory: Memory, regard: Int) -> List<Entry> {
  claim every store: Store { net(result, store) == yield_of(memory, regard, store) }

  story = memory.matter.story
  (reason, amount) = if memory.went_well {
    ("It went well", stakes)
  } else {
    ("It went badly", -stakes)
  }

  var entries: List<Entry> = [Entry { reason, store: story.topic.stake, amount }]
  if regard != 0 {
    custom_reason = if regard > 0 { "You heeded the dead" } else { "You defied the dead" }
    entries.push(Entry { reason: custom_reason, store: :standing, amount: regard })
  }

  if story.choice(memory.way).leaves is some(legacy) { entries.push(legacy.first_entry()) }
  entries
}

fn Saga.answer(edit self, bequest: Bequest, answer: Answer) {
  require @stage == :hearing(bequest)

  account = @account_of_answer(bequest, answer)
  answered = Bequest { ..bequest, answer }
  @bequests = @bequests.map(it => if it == bequest { answered } else { it })
  @stores = account.after
  @stage = :heard(answered, account)
}

fn Saga.stage_after(self, account: Account, edit rng: Rng) -> Stage {
  if @stores.kin == 0 { return :died_out(account) }
  if @lineage.living.memories.size < matters_in_a_life {
    :facing(chance.next_matter(@lineage, @bequests, edit rng))
  } else if next_hearing(@bequests, @lineage.living.number) is some(bequest) {
    :hearing(bequest)
  } else {
    :dead(chance.coming_times(@lineage, edit rng))
  }
}

fn Saga.bury(edit self, forgotten: Int?, coming: Times, edit rng: Rng) {
  require @stage == :dead(coming) and @lineage.can_bury(forgotten)

  is_leaving = @lineage.living.number == lives
  account = if is_leaving { @account_of_leaving(forgotten) } else { @account_of_dues(coming) }

  @lineage.bury(forgotten, chance.heir_name(@lineage, edit rng), coming)
  if is_leaving {
    spec open = @bequests
    @bequests = @bequests.map(bequest => Bequest { ..bequest, answer: :end })

    // Ending them changes nothing about who made what.
    prove every ancestor in @lineage.ancestors { rings_true(ancestor, open) }
    prove every ancestor in @lineage.ancestors { rings_true(ancestor, @bequests) }
  }

  @stores = account.after
  @stage = if @stores.kin == 0 {
    :died_out(account)
  } else if is_leaving {
    :left(account)
  } else {
    :born(account)
  }
}

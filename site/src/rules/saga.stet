// A whole game, and its moves. `Saga.play` is the only way to change one, so what's proved of it
// covers every history. The rest of this module is in saga/.
import json { Json }
import random { Rng }
import ./chance
import ./counsel { Advice, Stance, advise, counsel, custom, is_true_to, who_said }
import ./estate { Answer, Bequest, Legacy, dues }
import ./hearing {
  Testimony, is_makers_own, lives_until_heard, next_hearing, price, price_in, testimony,
}
import ./lineage { Life, Lineage, Memory, lives, matters_in_a_life }
import ./matter { Matter }
import ./names { tidied }
import ./plausible { fits_hearings, fits_life, fits_stores, rings_true }
import ./stage { Stage, bequest_at_hand, matter_at_hand }
import ./stores { Account, Entry, Store, Stores, net, reckon }
import ./story { Way }
import ./tally { Tally, counts }
import ./times { Times }

part saga/laws, saga/voices, saga/forecasts, saga/proofs

// What a matter wins when it goes well, and loses when it goes badly.
pub const stakes = 2

pub type Move = begin(name: Text) | settle(Way) | answer(Answer) | go_on | bury(forgotten: Int?)

pub type Saga {
  pub readonly lineage: Lineage,
  pub readonly bequests: List<Bequest> = [],
  pub readonly stores: Stores = Stores {},
  pub readonly stage: Stage = :born(none),
  pub readonly tally: Tally = Tally {},
}
  // Every move is proved to keep these, and a saved game that breaks one isn't read.
  // The house leaves when its last life has been buried, and no sooner.
  claim @lineage.living.number <= lives + 1
  claim if @lineage.living.number == lives + 1 { @stage.is_over() } else { not @stage.has_lasted() }
  // Nobody dies without something to tell, so every ancestor has advice to give.
  claim every ancestor in @lineage.ancestors { ancestor.memories.size == matters_in_a_life }
  claim fits_life(@stage, @lineage.living)
  claim fits_stores(@stage, @stores)
  // The matter at hand is still to be settled.
  claim if @stage is :facing(matter) { chance.is_open(matter, @lineage.living, @bequests) }
  claim fits_hearings(@stage, @bequests, @lineage.living.number)
  // The times turn as they should.
  claim if @lineage.ancestors.last() is some(parent) {
    chance.can_follow(parent, @lineage.living.times)
  } else {
    @lineage.living.times == Times {}
  }
  // Nothing is built or sworn twice, or by someone who is yet to be born.
  claim every bequest in @bequests { 1 <= bequest.maker <= @lineage.living.number }
  // allow(slow-guard): there are 14 legacies, so a longer list is refused by its 15th.
  claim every later in 0..@bequests.size {
    every earlier in 0..later { @bequests[earlier].legacy != @bequests[later].legacy }
  }
  // allow(slow-guard): the claims above have limited the memories and the bequests.
  claim rings_true(@lineage.living, @bequests)
    and every ancestor in @lineage.ancestors { rings_true(ancestor, @bequests) }
  // The tally counts each matter once.
  claim @tally.settled
    == (@lineage.living.number - 1) * matters_in_a_life + @lineage.living.memories.size
  claim 0 <= @tally.went_well <= @tally.settled - @tally.misled
  claim 0 <= @tally.misled <= @tally.heeded <= @tally.settled
  // No method, even one that's added later, takes a wall out of the mound, reopens what has been
  // answered or brings back the forgotten.
  claim every pub method {
    (every bequest in old @bequests { lives_on(bequest, @bequests) })
      and (every number: Int {
        if (old @lineage).has_forgotten(number) { @lineage.has_forgotten(number) }
      })
  }

pub Saga is Json

pub fn Saga.new() -> Saga { Saga { lineage: Lineage("Ama") } }

// Returns false if the move can't be made now. `luck` seeds whatever is left to chance. What a move
// that's made does to the game is proved in saga/laws.stet.
pub fn Saga.play(edit self, move: Move, luck: Int) -> Bool {
  claim never panics
  claim result == is_allowed(old self, move)
  claim result or self == old self

  // No move but a forgetting loses anything that has been played.
  claim move is :bury(some(_)) or @keeps_all_of(old self)

  // Nothing that a move does depends on whose word a life took.
  claim who_said never called

  var rng = random.new(luck)
  match (copy @stage, move) {
    (:born(_), :begin(name)) if @lineage.name_fault(name) is none => @begin(name, edit rng)
    (:facing(matter), :settle(way)) => @settle(matter, way)
    (:hearing(bequest), :answer(answer)) => @answer(bequest, answer)
    (:settled(_, account) | :heard(_, account), :go_on) => @stage = @stage_after(account, edit rng)
    (:dead(coming), :bury(forgotten)) if @lineage.can_bury(forgotten) => {
      @bury(forgotten, coming, edit rng)
    }
    else => return false
  }

  true
}

fn Saga.begin(edit self, name: Str, edit rng: Rng) {
  require @stage is :born(_) and @lineage.name_fault(name) is none

  @lineage.rename(tidied(name))
  @stage = :facing(chance.next_matter(@lineage, @bequests, edit rng))
}

fn Saga.settle(edit self, matter: Matter, way: Way) {
  require @stage == :facing(matter)

  memory = Memory { matter, way, went_well: matter.goes_well(way, @lineage.living.times) }
  regard = custom(counsel(@lineage, matter), way)
  account = reckon(@stores, consequences(memory, regard))
  if matter.story.choice(way).leaves is some(legacy) {
    @bequests.push(Bequest { legacy, maker: @lineage.living.number })
  }

  @tally.count(memory.went_well, regard > 0)
  @lineage.record(memory)
  @stores = account.after
  @stage = :settled(memory, account)
}

fn consequences(memory: Memory, regard: Int) -> List<Entry> {
  claim every store: Store { net(result, store) == yield_of(memory, regard, store) }

  story = memory.matter.story
  (reason, amount) = if memory.went_well {
    ("It went well", stakes)
  } else {
    ("It went badly", -stakes)
  }

  var entries: List<Entry> = [Entry { reason, store: story.topic.stake, amount }]
  if regard != 0 {
    custom_reason = if regard > 0 { "You heeded the dead" } else { "You defied the dead" }
    entries.push(Entry { reason: custom_reason, store: :standing, amount: regard })
  }

  if story.choice(memory.way).leaves is some(legacy) { entries.push(legacy.first_entry()) }
  entries
}

fn Saga.answer(edit self, bequest: Bequest, answer: Answer) {
  require @stage == :hearing(bequest)

  account = @account_of_answer(bequest, answer)
  answered = Bequest { ..bequest, answer }
  @bequests = @bequests.map(it => if it == bequest { answered } else { it })
  @stores = account.after
  @stage = :heard(answered, account)
}

fn Saga.stage_after(self, account: Account, edit rng: Rng) -> Stage {
  if @stores.kin == 0 { return :died_out(account) }
  if @lineage.living.memories.size < matters_in_a_life {
    :facing(chance.next_matter(@lineage, @bequests, edit rng))
  } else if next_hearing(@bequests, @lineage.living.number) is some(bequest) {
    :hearing(bequest)
  } else {
    :dead(chance.coming_times(@lineage, edit rng))
  }
}

fn Saga.bury(edit self, forgotten: Int?, coming: Times, edit rng: Rng) {
  require @stage == :dead(coming) and @lineage.can_bury(forgotten)

  is_leaving = not @lineage.living.has_heir()
  account = if is_leaving { @account_of_leaving(forgotten) } else { @account_of_dues(coming) }

  @lineage.bury(forgotten, chance.heir_name(@lineage, edit rng), coming)
  if is_leaving {
    spec open = @bequests
    @bequests = @bequests.map(bequest => Bequest { ..bequest, answer: :end })

    // Ending them changes nothing about who made what.
    prove every ancestor in @lineage.ancestors { rings_true(ancestor, open) }
    prove every ancestor in @lineage.ancestors { rings_true(ancestor, @bequests) }
  }

  @stores = account.after
  @stage = if @stores.kin == 0 {
    :died_out(account)
  } else if is_leaving {
    :left(account)
  } else {
    :born(account)
  }
}

// Plain models, written from the rules in README.md. The one of hearings and leaving shares none of
// the game's prices or sums, and takes the game's word only for what a matter brings.
import random
import ../testing/players { Forgetting, Player }
import ./counsel { whose_word }
import ./estate { Answer, Legacy }
import ./matter { Matter }
import ./saga { Move, Saga }
import ./stores { Store }
import ./times { Times }

data Deed { legacy: Legacy, maker: Int, is_ended: Bool = false }

// `stores` is grain, kin and standing.
data Model {
  life: Int = 1,
  graves: List<Int> = [],
  deeds: List<Deed> = [],
  stores: List<Int> = [6, 8, 6],
}

fn Model.pay(edit self, changes: [(Store, Int)]) {
  for (store, amount) in changes { @stores[Int(store)] += amount }
  @stores[1] += min(@stores[0], 0) + min(@stores[2], 0)
  @stores = @stores.map(level => level.clamp(0, 12))
}

fn Model.price(self, deed: Deed, answer: Answer) -> (Store, Int) {
  has_witness = @graves.has(deed.maker)
  match (deed.legacy.kind, answer) {
    (:oath, :end) => (deed.legacy.store, if has_witness { -2 } else { -6 })
    (:oath, :keep) => (:standing, -3)
    (:wall, :keep) => (:grain, if has_witness { 0 } else { -3 })
    (:wall, :end) => (:grain, if has_witness { 3 } else { 0 })
  }
}

fn Model.bury(edit self, forgotten: Int?, coming: Times) {
  @graves = @graves.filter(number => number != forgotten) + [@life]
  @life += 1
  open = @deeds.filter(deed => not deed.is_ended)
  if @life == 9 {
    @pay(open.map(deed => @price(deed, :end)))
    for edit deed in @deeds { deed.is_ended = true }
    return
  }

  var changes =
    open.map(deed => (deed.legacy.store, if deed.legacy.kind == :wall { 1 } else { -1 }))
  if coming.is_dry { changes.push((:grain, -2)) }
  if coming.has_empty_paths { changes.push((:kin, -2)) }
  if coming.is_crowded { changes.push((:standing, -2)) }
  @pay(changes)
}

test "whole games agree with a plain model" (player: Player, forgetting: Forgetting, seed: u16) {
  var saga = Saga(), rng = random.new(seed), model = Model {}, heard = List<Legacy>()
  while player.move(saga, edit rng, forgetting: forgetting) is some(proposed) {
    move: Move = if proposed is :answer(_) { :answer(Answer.all[rng.below(2)]) } else { proposed }
    before = copy saga
    waiting =
      model.deeds.find_where(deed => deed.maker + 4 == model.life and not heard.has(deed.legacy))
    expect saga.play(move, rng.below(1_000_000))
    match (before.stage, move) {
      (:facing(matter), :settle(way)) => {
        if matter.story.choice(way).leaves is some(legacy) {
          model.deeds.push(Deed { legacy, maker: model.life })
        }

        model.stores = Store.all.map(store => Int(saga.stores.level(store)))
      }
      (:hearing(bequest), :answer(answer)) => {
        place = waiting else panic("nothing was due to be heard")
        deed = copy model.deeds[place]
        expect bequest.legacy == deed.legacy and before.lineage.living.memories.size == 4
        expect before.witness()?.speaker == model.graves.first_where(it => it == deed.maker)
        expect saga.tally == before.tally and saga.lineage == before.lineage
        heard.push(deed.legacy)
        model.pay([model.price(deed, answer)])
        model.deeds[place].is_ended = answer == :end
      }
      (:dead(coming), :bury(forgotten)) => {
        expect waiting is none
        model.bury(forgotten, coming)
      }
      else => {}
    }

    expect Store.all.map(store => Int(saga.stores.level(store))) == model.stores
    expect saga.bequests.map(it => Deed {
      legacy: it.legacy,
      maker: it.maker,
      is_ended: not it.holds(),
    }) == model.deeds
  }

  expect (saga.stage is :left(_)) == (model.life == 9 and model.stores[1] > 0)
}

// The game works a line out afterward. This model writes down what's said as each choice is made.
data Remark { life: Int, matter: Matter, name: Text, did_urge: Bool }

fn sentence(remarks: [Remark], verb: Str) -> Text {
  match remarks {
    [] => ""
    [a] => "{a.name} {verb} it. "
    [a, b] => "{a.name} and {b.name} {verb} it. "
    [a, b, c] => "{a.name}, {b.name} and {c.name} {verb} it. "
    else => panic("no more than three speak")
  }
}

test "every line is what was said at the time, less the forgotten" (player: Player, seed: u16) {
  var saga = Saga(), rng = random.new(seed), names = List<Text>(), diary = List<Remark>()
  while player.move(saga, edit rng) is some(move) {
    match (saga.stage, move) {
      (_, :begin(name)) => names.push(name)
      (:facing(matter), :settle(way)) => for advice in saga.voices() {
        if advice.memory.way != way { continue }
        name = names[advice.speaker - 1]
        diary.push(Remark { life: names.size, matter, name, did_urge: advice.stance == :urges })
      }
      (_, :bury(some(number))) => diary.retain(remark => remark.name != names[number - 1])
      else => {}
    }

    expect saga.play(move, rng.below(1_000_000))
    for life in saga.lineage.ancestors + [saga.lineage.living] {
      for memory in life.memories {
        said = diary.filter(remark => remark.life == life.number and remark.matter == memory.matter)
        line = sentence(said.filter(remark => remark.did_urge), "urged")
          + sentence(said.filter(remark => not remark.did_urge), "warned against")
        expect whose_word(saga.lineage, life.number, memory)
          == if said.is_empty() { none } else { some(line.trim()) }
      }
    }
  }
}

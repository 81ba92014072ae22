// Ways of playing, for tests that need a game to have been played.
import random { Rng }
import ./counsel { custom }
import ./estate { Answer, Bequest }
import ./matter { Matter }
import ./saga { Move, Saga }
import ./story { Way }

// The seer knows what will go well, and the fool picks what won't. The thinker follows only advice
// that still fits the times, and the pious one follows all of it.
pub type Player = seer | thinker | pious | careless | fool

// Whether a player forgets whoever has the least left to witness, or whoever has the most.
pub type Forgetting = at_random | keeping_witnesses | losing_witnesses

pub fn Player.move(self, saga: Saga, edit rng: Rng, forgetting: Forgetting = :at_random) -> Move? {
  match saga.stage {
    :born(_) => :begin(saga.lineage.living.name)
    :facing(matter) => :settle(@way(saga, matter, edit rng))
    :hearing(bequest) => :answer(@answer(saga, bequest, edit rng))
    :settled(..) | :heard(..) => :go_on
    :dead(_) if saga.lineage.is_full() => :bury(forgetting.whom(saga, edit rng))
    :dead(_) => :bury(none)
    :left(_) | :departed | :died_out(_) => none
  }
}

fn Forgetting.whom(self, saga: Saga, edit rng: Rng) -> Int {
  var numbers = saga.lineage.ancestors.map(ancestor => ancestor.number)
  if self == :at_random { return numbers[rng.below(3)] }

  rng.shuffle(edit numbers)
  numbers.sort_by(number => saga.bequests.count(it => it.maker == number and it.holds()))
  if self == :keeping_witnesses { numbers[0] } else { numbers[2] }
}

fn Player.way(self, saga: Saga, matter: Matter, edit rng: Rng) -> Way {
  var ways: List<Way> = Way.all
  rng.shuffle(edit ways)
  best = ways.max_by(way => match self {
    :seer => if matter.goes_well(way, saga.lineage.living.times) { 1 } else { 0 }
    :fool => if matter.goes_well(way, saga.lineage.living.times) { 0 } else { 1 }
    :thinker => reasoned(saga, way)
    :pious => custom(saga.voices(), way)
    :careless => 0
  })

  best else panic("there are three ways")
}

// Anyone sensible keeps a wall if that's free, and pays an oath unless it takes the last of the
// kin.
fn Player.answer(self, saga: Saga, bequest: Bequest, edit rng: Rng) -> Answer {
  if self is :careless | :fool { return Answer.all[rng.below(2)] }
  keeps = match bequest.legacy.kind {
    :wall => not saga.lineage.has_forgotten(bequest.maker)
    :oath => saga.account_of_answer(bequest, :end).after.kin == 0
  }

  if keeps { :keep } else { :end }
}

// Advice counts the other way round if what it depended on has changed.
fn reasoned(saga: Saga, way: Way) -> Int {
  saga.voices()
    .filter(advice => advice.memory.way == way)
    .sum(advice => if advice.memory.matter.goes_well(way, saga.lineage.living.times) {
      1
    } else {
      -1
    })
}

pub fn play_until(
  player: Player,
  seed: Int,
  is_done: fn(Saga) -> Bool,
  from: Saga = Saga(),
  forgetting: Forgetting = :at_random,
) -> Saga {
  var saga = from, rng = random.new(seed)
  while not is_done(saga) {
    move = player.move(saga, edit rng, forgetting: forgetting) else break
    expect saga.play(move, rng.below(1_000_000))
  }

  saga
}

pub fn play_out(player: Player, seed: Int) -> Saga { play_until(player, seed, _ => false) }

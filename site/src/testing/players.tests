// Ways of playing. Use one when any game will do, or when a rule should hold in all of them. What
// happens depends on the seed, so a test reads the names and the matters from the game.
import random { Rng }
import ../rules/counsel { custom }
import ../rules/estate { Answer, Bequest }
import ../rules/matter { Matter }
import ../rules/saga { Move, Saga }
import ../rules/story { Way }

// The seer knows what will go well, and the fool picks what won't. The thinker follows only advice
// that still fits the times, and the pious one follows all of it.
pub type Player = seer | thinker | pious | careless | fool

// Whether a player forgets whoever has the least left to witness, or whoever has the most.
pub type Forgetting = at_random | keeping_witnesses | losing_witnesses

pub fn Player.move(self, saga: Saga, edit rng: Rng, forgetting: Forgetting = :at_random) -> Move? {
  match saga.stage {
    :born(_) => :begin(saga.lineage.living.name)
    :facing(matter) => :settle(@way(saga, matter, edit rng))
    :hearing(bequest) => :answer(@answer(saga, bequest, edit rng))
    :settled(..) | :heard(..) => :go_on
    :dead(_) if saga.lineage.is_full() => :bury(forgetting.whom(saga, edit rng))
    :dead(_) => :bury(none)
    :left(_) | :departed | :died_out(_) => none
  }
}

fn Forgetting.whom(self, saga: Saga, edit rng: Rng) -> Int {
  var numbers = saga.lineage.ancestors.map(ancestor => ancestor.number)
  if self == :at_random { return numbers[rng.below(3)] }

  rng.shuffle(edit numbers)
  numbers.sort_by(number => saga.bequests.count(it => it.maker == number and it.holds()))
  if self == :keeping_witnesses { numbers[0] } else { numbers[2] }
}

fn Player.way(self, saga: Saga, matter: Matter, edit rng: Rng) -> Way {
  var ways: List<Way> = Way.all
  rng.shuffle(edit ways)
  best = ways.max_by(way => match self {
    :seer => if matter.goes_well(way, saga.lineage.living.times) { 1 } else { 0 }
    :fool => if matter.goes_well(way, saga.lineage.living.times) { 0 } else { 1 }
    :thinker => reasoned(saga, way)
    :pious => custom(saga.voices(), way)
    :careless => 0
  })

  best else panic("there are three ways")
}

// Anyone sensible keeps a wall if that's free, and pays an oath unless it takes the last of the
// kin.
fn Player.answer(self, saga: Saga, bequest: Bequest, edit rng: Rng) -> Answer {
  if self is :careless | :fool { return Answer.all[rng.below(2)] }
  keeps = match bequest.legacy.kind {
    :wall => not saga.lineage.has_forgotten(bequest.maker)
    :oath => saga.account_of_answer(bequest, :end).after.kin == 0
  }

  if keeps { :keep } else { :end }
}

// Advice counts the other way round if what it depended on has changed.
fn reasoned(saga: Saga, way: Way) -> Int {
  saga.voices()
    .filter(advice => advice.memory.way == way)
    .sum(advice => if advice.memory.matter.goes_well(way, saga.lineage.living.times) {
      1
    } else {
      -1
    })
}

pub fn play_until(
  player: Player,
  seed: Int,
  is_done: fn(Saga) -> Bool,
  from: Saga = Saga(),
  forgetting: Forgetting = :at_random,
) -> Saga {
  var saga = from, rng = random.new(seed)
  while not is_done(saga) {
    move = player.move(saga, edit rng, forgetting: forgetting) else break
    expect saga.play(move, rng.below(1_000_000))
  }

  saga
}

pub fn play_out(player: Player, seed: Int) -> Saga { play_until(player, seed, _ => false) }

pub fn at_death_of(life: Int, seed: Int = 0) -> Saga {
  play_until(:seer, seed, saga => saga.stage is :dead(_) and saga.lineage.living.number == life)
}

// The first matter of a game is number 1.
pub fn at_matter(number: Int) -> Saga {
  play_until(:seer, 0, saga => saga.stage is :facing(_) and saga.tally.settled == number - 1)
}

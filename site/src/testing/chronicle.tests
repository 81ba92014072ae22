// One house, played move by move, in which later lives meet the founder's matters again. Use it
// when a test needs to know who said what in a game that was really played. It reaches the sixth
// life's hearing.
import ../rules/matter { Matter }
import ../rules/saga { Move, Saga }
import ../rules/stage { Stage }
import ../rules/story { Way }
import ../rules/times { Times }
import ./by_hand { dry, dry_and_crowded }

// `forgets` is whoever makes room for this life at its funeral.
data Plan { name: Text, times: Times, choices: List<(Matter, Way)>, forgets: Int? = none }

const plans: List<Plan> = [
  Plan {
    name: "Ama",
    times: Times {},
    choices: [
      (:first_wall, :closed), (:empty_basket, :open), (:two_suitors, :closed),
      (:leopard_match, :joined),
    ],
  },
  Plan {
    name: "Eshi",
    times: Times {},
    choices: [
      (:empty_basket, :open), (:two_suitors, :closed), (:newcomers, :joined),
      (:leopards_heir, :joined),
    ],
  },
  Plan {
    name: "Kira",
    times: dry,
    choices: [
      (:empty_basket, :open), (:two_suitors, :closed), (:leaning_wall, :joined),
      (:low_field, :closed),
    ],
  },
  Plan {
    name: "Nesh",
    times: dry_and_crowded,
    forgets: 3,
    choices: [
      (:empty_basket, :open), (:two_suitors, :closed), (:smoke, :open), (:shell_trader, :open),
    ],
  },
  Plan {
    name: "Oren",
    times: Times { is_crowded: true },
    forgets: 4,
    choices: [
      (:night_thief, :open), (:foundlings, :open), (:roof_path, :open), (:runaway_bride, :open),
    ],
  },
  Plan {
    name: "Sef",
    times: Times {},
    choices: [
      (:black_glass, :open), (:shell_trader, :open), (:hole_in_the_wall, :closed),
      (:low_field, :open),
    ],
  },
]

fn next_move(saga: Saga) -> Move {
  life = saga.lineage.living
  plan = plans[life.number - 1]
  match saga.stage {
    :born(_) => :begin(plan.name)
    :facing(_) => :settle(plan.choices[life.memories.size].1)
    :hearing(_) => :answer(:keep)
    :dead(_) => :bury(plan.forgets)
    else => :go_on
  }
}

fn is_as_planned(saga: Saga) -> Bool {
  life = saga.lineage.living
  match saga.stage {
    :facing(matter) => matter == plans[life.number - 1].choices[life.memories.size].0
    :dead(coming) => coming == plans[life.number].times
    else => true
  }
}

// Tries one luck after another, until chance deals what the plan says.
fn after_next_move(saga: Saga) -> Saga {
  for luck in 0..10_000 {
    var next = copy saga
    expect next.play(next_move(saga), luck)
    if is_as_planned(next) { return next }
  }

  panic("no luck leads there")
}

// The house when this life first comes to such a stage.
pub fn chronicle_at(life: Int, is_there: fn(Stage) -> Bool) -> Saga {
  var saga = Saga()
  while saga.lineage.living.number != life or not is_there(saga.stage) {
    saga = after_next_move(saga)
  }

  saga
}

pub fn chronicle_facing(life: Int, matter: Matter) -> Saga {
  chronicle_at(life, stage => stage == :facing(matter))
}

test "play can reach the hearing of Eshi's oath, with Ama and Eshi still remembered" {
  saga = chronicle_at(6, stage => stage is :hearing(_))
  expect saga.witness()?.memory.legacy() == :promised_child
  expect saga.lineage.ancestors.map(ancestor => ancestor.name) == ["Ama", "Eshi", "Oren"]
}

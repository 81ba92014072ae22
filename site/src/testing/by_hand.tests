// Games that are written out by hand. Use one when a test needs just these stores, graves, walls or
// oaths, so that what the page should show can be worked out by hand. Each passes as a save, but
// was never played, so its tally and its past accounts are made up.
import ../rules/estate { Bequest, Legacy }
import ../rules/lineage { Life, Memory }
import ../rules/matter { Matter }
import ../rules/saga { Saga }
import ../rules/stage { Stage }
import ../rules/stores { Stores, reckon }
import ../rules/story { Way }
import ../rules/tally { Tally }
import ../rules/times { Times }
import ./drafts { Draft, DraftLineage, draft_of }

fn lived(number: Int, name: Str, times: Times, choices: [(Matter, Way)]) -> Life {
  memories =
    choices.map(((matter, way)) => Memory { matter, way, went_well: matter.goes_well(way, times) })
  Life { number, name, times, memories }
}

pub const dry = Times { is_dry: true }
pub const dry_and_crowded = Times { is_dry: true, is_crowded: true }
pub const hardest = Times { is_dry: true, is_crowded: true, has_empty_paths: true }

fn ancestors() -> List<Life> {
  [
    lived(1, "Ama", Times {}, [
      (:first_wall, :joined), (:empty_basket, :open), (:shell_trader, :closed), (:low_field, :open),
    ]),
    lived(2, "Besh", Times {}, [
      (:night_thief, :closed), (:two_suitors, :open), (:roof_path, :closed), (:newcomers, :open),
    ]),
    lived(3, "Kira", dry, [
      (:black_glass, :open), (:foundlings, :open), (:hole_in_the_wall, :closed), (:smoke, :closed),
    ]),
  ]
}

// Dunu is the fourth life, and the floor is full. Ama left an oath, and Besh a wall.
// Until Dunu dies, 9 matters of 13 have gone well.
pub fn as_dunu(stage: Stage, stores: Stores = Stores {}) -> Saga {
  choices: List<(Matter, Way)> = [
    (:painter, :joined), (:hungry_herders, :closed), (:runaway_bride, :open), (:low_field, :joined),
  ]
  living = lived(4, "Dunu", dry_and_crowded, choices[..if stage is :dead(_) { 4 } else { 1 }])
  bequests: List<Bequest> = [
    Bequest { legacy: :brick_debt, maker: 1 },
    Bequest { legacy: :drying_wall, maker: 2 },
  ]
  memories = ancestors().flat_map(ancestor => ancestor.memories) + living.memories
  tally = Tally {
    settled: memories.size,
    went_well: memories.count(memory => memory.went_well),
    heeded: 4,
    misled: 2,
  }

  lineage = DraftLineage { living, ancestors: ancestors() }
  Draft { lineage, bequests, stores, stage, tally }.game()
}

const names: List<Text> = ["Ama", "Besh", "Kira", "Dunu", "Eshi", "Ilka", "Oren", "Sef"]

const eras = [
  Times {},
  Times {},
  dry,
  dry_and_crowded,
  Times { is_crowded: true },
  Times { is_crowded: true, has_empty_paths: true },
  Times { has_empty_paths: true },
  Times { is_dry: true, has_empty_paths: true },
]

pub fn choice_that_leaves(legacy: Legacy) -> (Matter, Way) {
  Matter.all
      .flat_map(matter => Way.all.map(way => (matter, way)))
      .first_where(((matter, way)) => matter.story.choice(way).leaves == legacy)
    else panic("some choice leaves it")
}

// It made what `left` says that it did, and its other choices left nothing.
fn life_of(number: Int, left: [(Int, Legacy)]) -> Life {
  made = left.filter(it => it.0 == number).map(it => choice_that_leaves(it.1))
  others: List<(Matter, Way)> = [
    (:empty_basket, :open), (:shell_trader, :closed), (:low_field, :open), (:newcomers, :open),
  ]
  lived(number, names[number - 1], eras[number - 1], (made + others)[..4])
}

pub fn holding(grain: Int, kin: Int, standing: Int) -> Stores { Stores { grain, kin, standing } }

// A game in which this life has just settled its fourth matter. `left` has each wall and oath,
// after the number of its maker.
pub fn after_matters(life: Int, graves: [Int], left: [(Int, Legacy)], stores: Stores) -> Saga {
  living = life_of(life, left)
  draft = Draft {
    lineage: DraftLineage { living, ancestors: graves.map(number => life_of(number, left)) },
    bequests: left.map(((maker, legacy)) => Bequest { legacy, maker }),
    stores,
    stage: :settled(living.memories[3], reckon(stores, [])),
    tally: Tally { settled: life * 4 },
  }

  draft.game()
}

// A life at its fourth matter, which could leave this. The three before it are under the floor.
pub fn about_to_make(life: Int, legacy: Legacy, stores: Stores = Stores {}) -> Saga {
  saga = after_matters(life, [life - 3, life - 2, life - 1], [], stores)
  var draft = draft_of(saga)
  matter = choice_that_leaves(legacy).0
  draft.lineage.living.memories.retain(memory => memory.matter != matter)
  draft.lineage.living.memories.truncate(3)
  draft.stage = :facing(matter)
  draft.tally.settled -= 1
  draft.game()
}

// The game of `after_matters` at its first hearing, or at the funeral if it has none.
pub fn life_ending(life: Int, graves: [Int], left: [(Int, Legacy)], stores: Stores) -> Saga {
  var saga = after_matters(life, graves, left, stores)
  expect saga.play(:go_on, 0)
  saga
}

// Sef's funeral, over the graves of Eshi, Ilka and Oren. Four things are still open.
pub fn last_funeral(stores: Stores) -> Saga {
  left: List<(Int, Legacy)> = [
    (1, :brick_debt), (5, :buttress), (6, :leopard_roof), (8, :drying_wall),
  ]
  life_ending(8, [5, 6, 7], left, stores)
}

// The walls and oaths that one life leaves to all the later ones. Nothing here knows who is
// remembered, so forgetting someone can't change what they give or take as a life begins.
import json { Json }
import ./stores { Entry, Store, net }
import ./times { Times }

// A wall costs grain once and gives in every later life. An oath is the other way round.
// SPEC.md, and the question before forgetting, call an oath an obligation.
pub type Kind = wall | oath

pub const wall_price = 2
pub const oath_price = 3
pub const hardship_cost = 2

pub table Legacy | kind: Kind | store: Store | title: Str {
  shared_wall    | :wall      | :standing    | "The wall shared with the Leopards"
  own_wall       | :wall      | :kin         | "The thick west wall"
  storeroom      | :wall      | :grain       | "The storeroom wall"
  roof_room      | :wall      | :kin         | "The room on the roof"
  buttress       | :wall      | :standing    | "The buttress"
  painted_wall   | :wall      | :standing    | "The wall of painted cranes"
  drying_wall    | :wall      | :grain       | "The drying wall"
  brick_debt     | :oath      | :grain       | "Barley to the Aurochs, for their bricks"
  seed_debt      | :oath      | :grain       | "First sheaves to the Aurochs"
  blade_tithe    | :oath      | :grain       | "A basket for the glass carriers"
  promised_child | :oath      | :kin         | "A child to marry a Leopard"
  herding_summer | :oath      | :kin         | "One of ours to follow the herds"
  last_at_feast  | :oath      | :standing    | "The last place at the Aurochs' feast"
  leopard_roof   | :oath      | :standing    | "Sweeping the Leopards' roof"
}

// What making it does to the stores at once.
pub fn Legacy.first_entry(self) -> Entry {
  match @kind {
    :wall => Entry { reason: "Feeding the builders", store: :grain, amount: -wall_price }
    :oath => Entry { reason: "In return for the oath", store: @store, amount: oath_price }
  }
}

// What it does at the start of every later life.
pub fn Legacy.lasting_entry(self) -> Entry {
  claim result.store == @store and result.amount != 0
  claim (result.amount > 0) == (@kind == :wall)

  Entry { reason: @title, store: @store, amount: if @kind == :wall { 1 } else { -1 } }
}

// To end an oath is to pay it, and to keep one is to put it off. To end a wall is to give it up.
pub type Answer = end | keep

// `maker` is the number of a life and not a name, since the name may be forgotten. `answer` is the
// latest that the house has given about it.
pub data Bequest { key legacy: Legacy, maker: Int, answer: Answer? = none }
pub Bequest is Json

// Whether it still gives or takes.
pub fn Bequest.holds(self) -> Bool { @answer != :end }

// What hard times cost a generation, whatever it does.
pub fn hardships(times: Times) -> List<Entry> {
  claim every store: Store {
    net(result, store) == if is_hard_on(times, store) { -2 } else { 0 }
  }

  var entries = List<Entry>()
  if times.is_dry { entries.push(hardship("Thin harvests in dry years", :grain)) }
  if times.has_empty_paths { entries.push(hardship("No newcomers on the paths", :kin)) }
  if times.is_crowded {
    entries.push(hardship("One house lost in a crowd", :standing))
  }

  entries
}

fn hardship(reason: Str, store: Store) -> Entry { Entry { reason, store, amount: -hardship_cost } }

// Everything that falls due when a new life begins.
pub fn dues(bequests: [Bequest], times: Times) -> List<Entry> {
  spec held = bequests.filter(bequest => bequest.holds())
  claim result.size >= held.size
  claim every entry in result { -2 <= entry.amount <= 1 }
  claim every i in 0..held.size { result[i] == held[i].legacy.lasting_entry() }

  // Each wall gives one and each oath takes one, until it's ended. Nothing else is due but
  // for hard times.
  claim every store: Store {
    net(result, store)
      == how_many(bequests, :wall, store)
        - how_many(bequests, :oath, store)
        - (if is_hard_on(times, store) { 2 } else { 0 })
  }

  bequests.filter(bequest => bequest.holds()).map(bequest => bequest.legacy.lasting_entry())
    + hardships(times)
}

spec fn how_many(bequests: [Bequest], kind: Kind, store: Store) -> Int {
  bequests.count(
    bequest => bequest.answer != :end
      and bequest.legacy.kind == kind
      and bequest.legacy.store == store
  )
}

spec fn is_hard_on(times: Times, store: Store) -> Bool {
  match store {
    :grain => times.is_dry
    :kin => times.has_empty_paths
    :standing => times.is_crowded
  }
}

// What it costs when someone comes about an old wall or an oath, and who can speak for the house.
import ./estate { Answer, Bequest, Kind, Legacy }
import ./lineage { Lineage, Memory }
import ./stores { Entry, Store }

pub const lives_until_heard = 4

// What this life has to hear next. Walls and oaths are listed in the order made.
pub fn next_hearing(bequests: [Bequest], life: Int) -> Bequest? {
  bequests.first_where(
    bequest => bequest.answer is none and bequest.maker == life - lives_until_heard
  )
}

pub table amount(kind: Kind, answer: Answer, has_witness: Bool) -> Int {
  :oath | :end  | true  => -2
  :oath | :end  | false => -6
  :oath | :keep | _     => -3
  :wall | :keep | true  => 0
  :wall | :keep | false => -3
  :wall | :end  | true  => 3
  :wall | :end  | false => 0
}

// Remembering someone never costs the house anything, and it always helps with ending what they
// left.
claim every kind: Kind {
  amount(kind, :keep, true) >= amount(kind, :keep, false)
    and amount(kind, :end, true) > amount(kind, :end, false)
}

pub table verdict(kind: Kind, answer: Answer) -> Str {
  :oath | :end  => "Paid"
  :oath | :keep => "Put off"
  :wall | :keep => "Kept"
  :wall | :end  => "Given up"
}

pub fn price(legacy: Legacy, answer: Answer, has_witness: Bool) -> Entry {
  claim every store: Store {
    (if result.store == store { result.amount } else { 0 })
      == price_in(store, legacy, answer, has_witness)
  }

  store: Store = match (legacy.kind, answer) {
    (:oath, :end) => legacy.store
    (:oath, :keep) => :standing
    (:wall, _) => :grain
  }

  witness = if has_witness { "a witness" } else { "no witness" }
  Entry {
    reason: "{verdict(legacy.kind, answer)} with {witness}: {legacy.title}",
    store,
    amount: amount(legacy.kind, answer, has_witness),
  }
}

// What an answer does to one store. Claims use this, so that a slip in `price` would show.
pub spec fn price_in(store: Store, legacy: Legacy, answer: Answer, has_witness: Bool) -> Int {
  match (legacy.kind, answer) {
    (:oath, :end) if store == legacy.store => if has_witness { -2 } else { -6 }
    (:oath, :keep) if store == :standing => -3
    (:wall, :keep) if store == :grain and not has_witness => -3
    (:wall, :end) if store == :grain and has_witness => 3
    else => 0
  }
}

pub data Testimony { speaker: Int, memory: Memory }

// Only its maker can speak for a wall or an oath, and only while they're remembered.
pub fn testimony(lineage: Lineage, bequest: Bequest) -> Testimony? {
  claim if result is some(told) { is_makers_own(lineage, bequest, told) }

  maker = try lineage.ancestor(bequest.maker)
  memory = try maker.memories.first_where(memory => memory.legacy() == bequest.legacy)
  Testimony { speaker: maker.number, memory }
}

// The speaker made it and is remembered, and the memory is their own, of the choice that left it.
pub spec fn is_makers_own(lineage: Lineage, bequest: Bequest, told: Testimony) -> Bool {
  told.speaker == bequest.maker
    and told.memory.matter.story.choice(told.memory.way).leaves == bequest.legacy
    and any ancestor in lineage.ancestors {
      ancestor.number == told.speaker and ancestor.memories.has(told.memory)
    }
}

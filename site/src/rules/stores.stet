// What the household has, and the accounts of how that changes.
import json { Json }

pub const most = 12

pub type Level = Int where 0 <= it <= most

pub table Store | title: Str {
  grain         | "Grain"
  kin           | "Kin"
  standing      | "Standing"
}

// The defaults are what the founder begins with.
pub data Stores { grain: Level = 6, kin: Level = 8, standing: Level = 6 }
pub Stores is Json

pub fn Stores.level(self, store: Store) -> Level {
  match store {
    :grain => @grain
    :kin => @kin
    :standing => @standing
  }
}

// One gain or loss, with the words that explain it to the player.
pub data Entry { reason: Text, store: Store, amount: Int }
pub Entry is Json

// What the entries come to for one store. Claims use this, so that a slip in `total` would show.
pub spec fn net(entries: [Entry], store: Store) -> Int {
  entries.sum(entry => if entry.store == store { entry.amount } else { 0 })
}

pub fn total(entries: [Entry], store: Store) -> Int {
  require every entry in entries { -most <= entry.amount <= most }
  claim never panics
  claim result == net(entries, store)
  claim -most * entries.size <= result <= most * entries.size

  entries.sum(entry => if entry.store == store { entry.amount } else { 0 })
}

// What a set of entries did to the stores. `shortfall` is the grain and standing that were owed
// and weren't there, which was paid in kin.
pub data Account { entries: List<Entry>, before: Stores, after: Stores, shortfall: Int }
pub Account is Json

// What was gained beyond all that the house can hold.
pub fn Account.surplus(self, store: Store) -> Int {
  paid_in_kin = if store == :kin { @shortfall } else { 0 }
  max(@before.level(store) + total(@entries, store) - paid_in_kin - most, 0)
}

// The account ends where its entries lead, and none of them is more than a house can hold.
pub spec fn Account.adds_up(self) -> Bool {
  grain_due = @before.grain + net(@entries, :grain)
  standing_due = @before.standing + net(@entries, :standing)
  kin_due = @before.kin + net(@entries, :kin) - @shortfall
  (every entry in @entries { -most <= entry.amount <= most })
    and @shortfall == max(-grain_due, 0) + max(-standing_due, 0)
    and @after.grain == min(max(grain_due, 0), most)
    and @after.standing == min(max(standing_due, 0), most)
    and @after.kin == min(max(kin_due, 0), most)
}

// Gains and losses are netted first, so their order doesn't matter.
pub fn reckon(before: Stores, entries: List<Entry>) -> Account {
  require every entry in entries { -most <= entry.amount <= most }
  claim never panics
  spec grain_due = before.grain + net(entries, :grain)
  spec standing_due = before.standing + net(entries, :standing)
  spec kin_due = before.kin + net(entries, :kin)
  claim result.entries == entries and result.before == before
  claim result.after.grain == min(max(grain_due, 0), most)
  claim result.after.standing == min(max(standing_due, 0), most)
  claim result.shortfall == max(-grain_due, 0) + max(-standing_due, 0)
  claim result.after.kin == min(max(kin_due - result.shortfall, 0), most)

  grain = before.grain + total(entries, :grain)
  standing = before.standing + total(entries, :standing)
  shortfall = max(-grain, 0) + max(-standing, 0)
  kin = before.kin + total(entries, :kin) - shortfall
  after = Stores {
    grain: grain.clamp(0, most),
    kin: kin.clamp(0, most),
    standing: standing.clamp(0, most),
  }

  Account { entries, before, after, shortfall }
}

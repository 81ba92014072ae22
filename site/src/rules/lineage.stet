// The one who is living, and the dead who are remembered by name. Nothing is kept of anyone else,
// so there is nowhere that a forgotten ancestor's advice could come from.
import json { Json }
import ./estate { Legacy }
import ./matter { Matter }
import ./names { NameFault }
import ./story { Way }
import ./times { Times }

pub const lives = 8
pub const matters_in_a_life = 4
pub const most_remembered = 3

pub data Memory { key matter: Matter, way: Way, went_well: Bool }
pub Memory is Json

// The memory in the words of the one who lived it.
pub fn Memory.telling(self) -> Text {
  choice = @matter.story.choice(@way)
  outcome = if @went_well { choice.well } else { choice.badly }
  "When {@matter.story.recalled}, I {choice.deed}. {outcome}"
}

// The wall or the oath that came of it.
pub fn Memory.legacy(self) -> Legacy? { @matter.story.choice(@way).leaves }

// Lives are numbered from 1, in the order in which they're played.
pub data Life { key number: Int, name: Text, times: Times, memories: List<Memory> = [] }
pub Life is Json

// After the last life, the house leaves.
pub fn Life.has_heir(self) -> Bool { @number < lives }

pub fn Life.shown_name(self) -> Text { names.shown(@name) }

pub type Lineage { pub readonly living: Life, pub readonly ancestors: List<Life> }
  // There are never more than three, and nobody is forgotten while there's room.
  claim @ancestors.size == min(@living.number - 1, most_remembered)
  // They're in order, and whoever died last is among them.
  claim every i in 1..@ancestors.size { @ancestors[i - 1].number < @ancestors[i].number }
  claim every ancestor in @ancestors { 1 <= ancestor.number < @living.number }
  claim if @ancestors.last() is some(latest) { latest.number == @living.number - 1 }

pub Lineage is Json

pub fn Lineage.new(founder: Str) -> Lineage {
  claim result.ancestors.is_empty() and result.living.memories.is_empty()

  Lineage { living: Life { number: 1, name: founder, times: Times {} }, ancestors: [] }
}

pub fn Lineage.is_full(self) -> Bool { @ancestors.size == most_remembered }

pub fn Lineage.ancestor(self, number: Int) -> read Life? {
  @ancestors.first_where(ancestor => ancestor.number == number)
}

pub fn Lineage.has_forgotten(self, number: Int) -> Bool {
  1 <= number < @living.number and not @ancestors.any(ancestor => ancestor.number == number)
}

pub fn Lineage.forgotten(self) -> List<Int> {
  List.filled_by(@living.number, number => number).filter(number => @has_forgotten(number))
}

pub fn Lineage.name_fault(self, typed: Str) -> NameFault? {
  names.fault(typed, @ancestors.map(ancestor => ancestor.name))
}

pub fn Lineage.rename(edit self, name: Str) {
  claim @ancestors == old @ancestors
  claim @living == Life { ..old @living, name }

  @living.name = name
}

pub fn Lineage.record(edit self, memory: Memory) {
  claim @ancestors == old @ancestors
  claim @living == Life { ..old @living, memories: old @living.memories + [memory] }

  @living.memories.push(memory)
}

// Someone has to be forgotten exactly when all three places are taken.
pub fn Lineage.can_bury(self, forgotten: Int?) -> Bool {
  match forgotten {
    none => not @is_full()
    some(number) => @is_full() and @ancestors.any(ancestor => ancestor.number == number)
  }
}

// Whether this life will be among the names once the living one has been buried.
pub fn Lineage.will_remember(self, number: Int, forgotten: Int?) -> Bool {
  number == @living.number
    or (number != forgotten and @ancestors.any(ancestor => ancestor.number == number))
}

// Makes an ancestor of the one who was living, and begins the next life.
pub fn Lineage.bury(edit self, forgotten: Int?, heir: Str, times: Times) {
  require @can_bury(forgotten) and @living.number < Int.max_value()
  claim @living == Life { number: old @living.number + 1, name: heir, times }
  claim @ancestors.last() == old @living
  claim every ancestor in old @ancestors {
    @ancestors.has(ancestor) == (ancestor.number != forgotten)
  }

  claim every ancestor in @ancestors { ancestor == old @living or (old @ancestors).has(ancestor) }

  if @ancestors.find_where(ancestor => ancestor.number == forgotten) is some(place) {
    _ = @ancestors.remove(place)
  }

  @ancestors.push(@living)
  @living = Life { number: @living.number + 1, name: heir, times }
}

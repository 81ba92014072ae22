// The one who is living, and the dead who are remembered by name. Nothing is kept of anyone else,
// so there is nowhere that a forgotten ancestor's advice could come from.
import json { Json }
import unicode
import ./estate { Legacy }
import ./matter { Matter }
import ./story { Way }
import ./times { Times }

pub const lives = 8
pub const matters_in_a_life = 4
pub const most_remembered = 3

pub data Memory { key matter: Matter, way: Way, went_well: Bool }
pub Memory is Json

// The memory in the words of the one who lived it.
pub fn Memory.telling(self) -> Text {
  choice = @matter.story.choice(@way)
  outcome = if @went_well { choice.well } else { choice.badly }
  "When {@matter.story.recalled}, I {choice.deed}. {outcome}"
}

// The wall or the obligation that came of it.
pub fn Memory.legacy(self) -> Legacy? { @matter.story.choice(@way).leaves }

// Lives are numbered from 1, in the order in which they're played.
pub data Life { key number: Int, name: Text, times: Times, memories: List<Memory> = [] }
pub Life is Json

// The name as it goes among the game's words, which it must never turn around. Whatever sets a
// direction or ends a paragraph is left out, since that could break out of any wrapping. A name
// that runs from right to left is then isolated, so that it can't swap places with its neighbors.
pub fn Life.shown_name(self) -> Text {
  var shown = ""
  for char in @name.chars {
    if char == '\u{2029}' or unicode.category(char) == :control {
      if char.is_space() { shown.push(' ') }
    } else if not sets_direction(char) {
      shown.push_char(char)
    }
  }

  if shown.chars.any(is_right_to_left) { "\u{2068}{shown}\u{2069}" } else { shown }
}

// These are Unicode's Bidi_Control characters.
fn sets_direction(char: Char) -> Bool {
  char is '\u{61c}' | '\u{200e}' | '\u{200f}' | '\u{202a}'..='\u{202e}' | '\u{2066}'..='\u{2069}'
}

// These are the blocks that Unicode keeps for scripts that run from right to left.
fn is_right_to_left(char: Char) -> Bool {
  char is '\u{590}'..='\u{8ff}' | '\u{fb1d}'..='\u{fdff}' | '\u{fe70}'..='\u{fefc}'
    or char is '\u{10800}'..='\u{10fff}' | '\u{1e800}'..='\u{1efff}'
}

pub type Lineage { pub readonly living: Life, pub readonly ancestors: List<Life> }
  // There are never more than three, and nobody is forgotten while there's room.
  claim @ancestors.size == min(@living.number - 1, most_remembered)
  // They're in order, and whoever died last is among them.
  claim every i in 1..@ancestors.size { @ancestors[i - 1].number < @ancestors[i].number }
  claim every ancestor in @ancestors { 1 <= ancestor.number < @living.number }
  claim if @ancestors.last() is some(latest) { latest.number == @living.number - 1 }

pub Lineage is Json

pub fn Lineage.new(founder: Str) -> Lineage {
  claim result.ancestors.is_empty() and result.living.memories.is_empty()

  Lineage { living: Life { number: 1, name: founder, times: Times {} }, ancestors: [] }
}

pub fn Lineage.is_full(self) -> Bool { @ancestors.size == most_remembered }

pub fn Lineage.ancestor(self, number: Int) -> read Life? {
  @ancestors.first_where(ancestor => ancestor.number == number)
}

pub fn Lineage.has_forgotten(self, number: Int) -> Bool {
  1 <= number < @living.number and not @ancestors.any(ancestor => ancestor.number == number)
}

pub fn Lineage.forgotten(self) -> List<Int> {
  List.filled_by(@living.number, number => number).filter(number => @has_forgotten(number))
}

// What's kept of a name that was typed. Unicode doesn't call these five ignorable or a space, but a
// page draws the marks for annotations and objects as nothing, and the blank Braille cell as a gap.
pub fn tidied(name: Str) -> Text {
  var kept = ""
  for char in name.chars {
    match char {
      '\u{fff9}'..='\u{fffc}' => {}
      '\u{2800}' => kept.push(' ')
      else => kept.push_char(char)
    }
  }

  unicode.trim(kept)
}

// Names are compared as they read on the page, which draws some characters as nothing, and a run of
// spaces as one. The key is empty if there's nothing to read.
pub fn name_key(name: Str) -> Text {
  var drawn = ""
  for char in tidied(name).chars {
    is_hidden = unicode.is_default_ignorable(char) or unicode.category(char) == :control
    if char.is_space() or not is_hidden { drawn.push_char(char) }
  }

  unicode.name_key(unicode.words(drawn).join(" "))
}

pub fn Lineage.remembers_name(self, name: Str) -> Bool {
  @ancestors.any(ancestor => name_key(ancestor.name) == name_key(name))
}

pub fn Lineage.rename(edit self, name: Str) {
  claim @ancestors == old @ancestors
  claim @living == Life { ..old @living, name }

  @living.name = name
}

pub fn Lineage.record(edit self, memory: Memory) {
  claim @ancestors == old @ancestors
  claim @living == Life { ..old @living, memories: old @living.memories + [memory] }

  @living.memories.push(memory)
}

// Someone has to be forgotten exactly when all three places are taken.
pub fn Lineage.can_bury(self, forgotten: Int?) -> Bool {
  match forgotten {
    none => not @is_full()
    some(number) => @is_full() and @ancestors.any(ancestor => ancestor.number == number)
  }
}

// Whether this life will be among the names once the living one has been buried.
pub fn Lineage.will_remember(self, number: Int, forgotten: Int?) -> Bool {
  number == @living.number
    or (number != forgotten and @ancestors.any(ancestor => ancestor.number == number))
}

// Makes an ancestor of the one who was living, and begins the next life.
pub fn Lineage.bury(edit self, forgotten: Int?, heir: Str, times: Times) {
  require @can_bury(forgotten) and @living.number < Int.max_value()
  claim @living == Life { number: old @living.number + 1, name: heir, times }
  claim @ancestors.last() == old @living
  claim every ancestor in old @ancestors {
    @ancestors.has(ancestor) == (ancestor.number != forgotten)
  }

  claim every ancestor in @ancestors { ancestor == old @living or (old @ancestors).has(ancestor) }

  if @ancestors.find_where(ancestor => ancestor.number == forgotten) is some(place) {
    _ = @ancestors.remove(place)
  }

  @ancestors.push(@living)
  @living = Life { number: @living.number + 1, name: heir, times }
}

// The rules for names. A name takes four forms:
//
// - As it's typed, it can be any text. `fault` says why it's refused, if it is.
// - As it's kept and saved, it has been `tidied`, which takes little away. The length is counted on
//   this form.
// - As it's compared, it's a `name_key`, which has only what a reader could tell two names apart
//   by.
// - As it's drawn, it's `shown`, so that it can't turn the words around it.
//
// The last two are worked out from the kept name each time, and never saved. An older save may hold
// a name that would be refused or tidied today, so neither relies on its having been tidied.
import unicode

pub const longest_name = 12

pub type NameFault = blank | too_long | taken

// `remembered` has the names of those under the floor.
pub fn fault(typed: Str, remembered: [Text]) -> NameFault? {
  kept = tidied(typed)

  // A name is blank if its key is empty, as an empty name's is. But the prover can't see that, and
  // has to know that an accepted name has at least one character. So both are tested.
  if kept.is_empty() or name_key(kept).is_empty() { return :blank }
  if kept.char_count() > longest_name { return :too_long }
  if remembered.any(name => name_key(name) == name_key(kept)) { :taken } else { none }
}

// Unicode doesn't call these five ignorable or a space, but a page draws the marks for annotations
// and objects as nothing, and the blank Braille cell as a gap.
pub fn tidied(name: Str) -> Text {
  var kept = ""
  for char in name.chars {
    match char {
      '\u{fff9}'..='\u{fffc}' => {}
      '\u{2800}' => kept.push(' ')
      else => kept.push_char(char)
    }
  }

  unicode.trim(kept)
}

// Names are compared as they read on the page, which draws some characters as nothing, and a run of
// spaces as one. Capitals make no difference. The key is empty if there's nothing to read.
pub fn name_key(name: Str) -> Text {
  var legible = ""
  for char in tidied(name).chars {
    is_hidden = unicode.is_default_ignorable(char) or is_control(char)
    if char.is_space() or not is_hidden { legible.push_char(char) }
  }

  unicode.name_key(unicode.words(legible).join(" "))
}

// Whatever sets a direction or ends a paragraph is left out, since that could break out of any
// wrapping. Other hidden characters stay, since they may join letters or emoji. A name that runs
// from right to left is then isolated, so that it can't swap places with its neighbors.
pub fn shown(name: Str) -> Text {
  var drawn = ""
  for char in name.chars {
    if char == '\u{2029}' or is_control(char) {
      if char.is_space() { drawn.push(' ') }
    } else if not sets_direction(char) {
      drawn.push_char(char)
    }
  }

  if drawn.chars.any(is_right_to_left) { "\u{2068}{drawn}\u{2069}" } else { drawn }
}

fn is_control(char: Char) -> Bool { unicode.category(char) == :control }

// These are Unicode's Bidi_Control characters.
fn sets_direction(char: Char) -> Bool {
  char is '\u{61c}' | '\u{200e}' | '\u{200f}' | '\u{202a}'..='\u{202e}' | '\u{2066}'..='\u{2069}'
}

// These are the blocks that Unicode keeps for scripts that run from right to left.
fn is_right_to_left(char: Char) -> Bool {
  char is '\u{590}'..='\u{8ff}' | '\u{fb1d}'..='\u{fdff}' | '\u{fe70}'..='\u{fefc}'
    or char is '\u{10800}'..='\u{10fff}' | '\u{1e800}'..='\u{1efff}'
}

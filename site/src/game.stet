// The game in progress, which is kept in the browser and shared by its tabs.
//
// A tab saves when the player changes the game. But if another tab has saved a different game
// since, the change was meant for a moment that has passed. This tab then catches up instead, even
// if it has moves that it couldn't save.
//
// While saving works, the slot sees to all that. Once a save has failed, the slot neither takes
// another tab's game nor lets `change` write over it. So until a save works again, this file looks
// for a `missed_game` itself, before each change and whenever it hears another tab write.
import json
import storage
import ./rules/saga { Move, Saga }

const key = "saga"

live saved = storage.slot(key, Saga())

// What storage held after this tab last tried to write. Any other text there is another tab's.
var last_seen: Text? = none

// Nothing reads this, but it has to stay, since declaring it is what listens for other tabs.
live listener = storage.watch(key, on.outside_change: hear_other_tab())

pub live current: Saga = @saved.value
pub live living = @current.lineage.living
pub live is_unreadable = @saved.is_unreadable

pub fn play(move: Move) {
  shown = copy @current
  var next = copy shown
  if next.play(move, Random.below(1_000_000_000)) { save_or_catch_up(shown, next) }
}

// Nobody is asked first, so this only replaces a game that's over.
pub fn found_another() {
  shown = copy @current
  if shown.stage.is_over() { save_or_catch_up(shown, Saga()) }
}

// `shown` is the game that the player was asked about.
pub fn start_over(shown: Saga) { save_or_catch_up(shown, Saga()) }

fn save_or_catch_up(shown: Saga, next: Saga) {
  match missed_game() {
    some(newest) if newest != shown => catch_up(newest)
    else => save(shown, next)
  }

  focus_on_story()
}

fn hear_other_tab() {
  newest = missed_game() else return
  catch_up(newest)
  focus_on_story()
}

// A game that another tab has saved, and that the slot won't take. Unreadable text isn't one.
fn missed_game() -> Saga? {
  if not @saved.has_failed { return none }
  text = try stored_text()
  if text == @last_seen { none } else { json.try_decode<Saga>(text) }
}

fn save(shown: Saga, next: Saga) {
  if @saved.has_failed {
    @saved.set(next)
  } else {
    // If the newest game isn't the one that was shown, it's left alone, and the slot shows it.
    @saved.change(newest => if newest == shown { newest = copy next })
  }

  @last_seen = stored_text()
}

// The slot takes the game by writing it back. If that works, it follows other tabs again by itself.
fn catch_up(newest: Saga) {
  @saved.set(newest)
  @last_seen = stored_text()
}

fn stored_text() -> Text? { Storage.get(:local, key) }

fn focus_on_story() { Window.focus("telling") }

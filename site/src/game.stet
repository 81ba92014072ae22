// The game in progress, which is kept in the browser.
import json
import storage
import ./rules/saga { Move, Saga }

live saved = storage.slot("saga", Saga())

// Once a save has failed, the slot neither takes another tab's game nor lets `change` write over
// it. So until a save works, this file looks for one itself, by comparing storage with the text
// that was there after its last try.
var last_seen: Text? = none
live other_tabs = storage.watch("saga", on.outside_change: catch_up())

pub live current: Saga = @saved.value
pub live living = @current.lineage.living
pub live is_unreadable = @saved.is_unreadable

pub fn play(move: Move) {
  shown = copy @current
  var next = copy shown
  if next.play(move, Random.below(1_000_000_000)) { save(shown, next) }
}

// Nobody is asked first, so this only replaces a game that's over.
pub fn found_another() {
  shown = copy @current
  if shown.stage.is_over() { save(shown, Saga()) }
}

// `shown` is the game that the player was asked about.
pub fn start_over(shown: Saga) { save(shown, Saga()) }

fn catch_up() {
  shown = copy @current
  if missed_game() is not none { save(shown, shown) }
}

// A game that another tab has saved, and that the slot won't take.
fn missed_game() -> Saga? {
  if not @saved.has_failed { return none }
  text = try Storage.get(:local, "saga")
  if text == @last_seen { none } else { json.try_decode<Saga>(text) }
}

// If another tab has played on, `next` was meant for a moment that has passed, and this tab only
// catches up, even if it has moves that it couldn't save.
fn save(shown: Saga, next: Saga) {
  if not @saved.has_failed {
    @saved.change(newest => if newest == shown { newest = copy next })
  } else if missed_game() is some(newest) and newest != shown {
    @saved.set(newest)
  } else {
    @saved.set(next)
  }

  @last_seen = Storage.get(:local, "saga")
  Window.focus("telling")
}

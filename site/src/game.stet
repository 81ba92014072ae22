// The game in progress, which is kept in the browser.
import storage
import ./rules/saga { Move, Saga }

live saved = storage.slot("saga", Saga())

pub live current: Saga = @saved.value
pub live living = @current.lineage.living
pub live is_unreadable = @saved.is_unreadable

pub fn play(move: Move) {
  shown = copy @current
  var next = copy shown
  if next.play(move, Random.below(1_000_000_000)) { save(shown, next) }
}

// Nobody is asked first, so this only replaces a game that's over.
pub fn found_another() {
  shown = copy @current
  if shown.stage.is_over() { save(shown, Saga()) }
}

// `shown` is the game that the player was asked about.
pub fn start_over(shown: Saga) { save(shown, Saga()) }

// If another tab has played on, `next` was meant for a moment that has passed, and this tab only
// catches up.
fn save(shown: Saga, next: Saga) {
  @saved.change(newest => if newest == shown { newest = copy next })
  Window.focus("telling")
}

// The game in progress, which is kept in the browser.
import storage
import ./rules/saga { Move, Saga }

live saved = storage.slot("saga", Saga())

pub live current: Saga = @saved.value
pub live living = @current.lineage.living
pub live is_unreadable = @saved.is_unreadable

pub fn play(move: Move) {
  luck = Random.below(1_000_000_000)
  shown = copy @current

  // If another tab has played on, this move was meant for a moment that has passed.
  _ = @saved.change(newest => newest == shown and newest.play(move, luck))
  Window.focus("telling")
}

// Nobody is asked first, so this only replaces a game that's over. Another tab may have begun one.
pub fn found_another() {
  @saved.change(newest => if newest.stage.is_over() { newest = Saga() })
  Window.focus("telling")
}

pub fn start_over() {
  @saved.set(Saga())
  Window.focus("telling")
}

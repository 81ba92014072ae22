import widgets/dialog
import ./game
import ./views/bar { Bar }
import ./views/floor { Floor }
import ./views/remains { Remains }
import ./views/scene { Scene }
import ./views/tablet { Tablet }

// No part of the page forgets an ancestor or abandons a house until the player has said yes.
claim before game.play(move) {
  if move is :bury(some(_)) { dialog.confirm returned true }
}

claim before game.start_over(_) { dialog.confirm returned true }

// However a save comes about, it takes nothing from a game that's still going without a yes.
claim before game.save(shown, next) {
  dialog.confirm returned true
    or (shown.stage is :left(_) | :departed | :died_out(_))
    or next.keeps_all_of(shown)
}

// The only other write is of a game that another tab has saved.
claim before game.catch_up(newest) {
  any game.missed_game returned some(found) { found == newest }
}

claim never uses Storage.set except [game.save, game.catch_up]

view Page() {
  <div class="light">
    <Bar/>
    <main class="mound">
      <Scene/>
      <Tablet/>
      <Floor/>
      <Remains/>
    </main>
    <dialog.ConfirmDialog/>
  </div>
}

// How often each kind of player lasts. README.md has the figures from many more games.
import ../testing/players { Forgetting, Player, play_until }

fn survivors(player: Player, forgetting: Forgetting, games: Int = 100) -> Int {
  List
    .filled_by(games, seed => play_until(player, seed, _ => false, forgetting: forgetting))
    .count(saga => saga.stage is :left(_))
}

test "weighing advice against the times does far better than obeying it" {
  expect survivors(:seer, :at_random) >= 98
  expect survivors(:thinker, :at_random) >= 55
  expect 10 <= survivors(:pious, :at_random) <= 25
  expect survivors(:fool, :at_random) == 0
}

test "keeping witnesses does better than forgetting them" {
  set_time_limit(120s)
  expect 335 <= survivors(:thinker, :keeping_witnesses, games: 500) <= 375
  expect 250 <= survivors(:thinker, :losing_witnesses, games: 500) <= 290
}

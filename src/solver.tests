import ./dune { Dune }
import ./fixtures { staircase }

test "the solver's way wins when it's played" {
  line = solve(staircase()) else panic("the staircase can be won")
  var game = staircase()
  for action in line.actions { _ = route.perform(edit game, action) }
  expect game.is_won() and game == line.game
}

test "there's no way to win on a dune that's flat" {
  flat = Dune([0; plot_count], [2; plot_count], cracked_roof: 0)
  expect solve(Game(staircase().village, flat)) is none
}

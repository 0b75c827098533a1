import ./dune { Dune }
import ./fixtures { after, plot, staircase, turns }
import ./seeds { Puzzle }

test "the solver's way wins when it's played" {
  branch = solve(staircase()) else panic("the staircase can be won")
  game = after(staircase(), branch.actions)
  expect game.is_won() and game == branch.game
}

test "there's no way to win on a dune that's flat" {
  flat = Dune([0; plot_count], [2; plot_count], cracked_roof: 0)
  expect solve(Game(staircase().village, flat), each(Digging.all)) is none
}

fn check_needs_digs(start: Game) {
  expect solve(start, :without_digs) is none
  branch = solve(start, :with_digs) else panic("it can be won by digging")
  game = after(start, branch.actions)
  expect game.is_won() and game == branch.game
}

test "the shovel is fetched for a keepsake in a hollow, where no sand slides off" {
  var floor = copy staircase().dune.floor
  floor[plot("E1")] = floor[plot("F1")]
  dune = Dune(floor, staircase().dune.sand, cracked_roof: plot("B3"))
  check_needs_digs(Game(staircase().village, dune))
}

test "a slope is dug for a note that nothing else would sound" {
  // Four notes are needed, and these three pillars have the only sand, which is one slide each.
  var floor: [u8; plot_count] = [0; plot_count], sand: [Size; plot_count] = [0; plot_count]
  for name in ["B2", "C3", "D4"] {
    floor[plot(name)] = 5
    sand[plot(name)] = 1
  }

  start = Game(staircase().village, Dune(floor, sand, cracked_roof: plot("B3")))
  check_needs_digs(after(start, turns("b2,k e,c3,k e,d4,k e")))
}

test "the only haul worth trying is one that opens the tunnel" {
  game = after(Puzzle(14).start, turns("k e,c3,k e,go under c2"))
  expect digs_from(Branch { game, actions: [] }).map(branch => branch.actions) == [turns("dig w 3")]
}

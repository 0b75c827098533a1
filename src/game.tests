import random
import ./fixtures { on, plot, random_start, staircase, under }
import ./route { Action }

// These tests are of single moves, and make them on the staircase.
fn moved(moves: [Move]) -> Game {
  fixtures.after(staircase(), moves.map(move => Action.move(move)))
}

fn Game.attempt(self, move: Move) {
  var trial = copy self
  _ = trial.play(move)
}

const east = Move.walk(:along(:east))
const west = Move.walk(:along(:west))
const south = Move.walk(:along(:south))
const north = Move.walk(:along(:north))
const down = Move.walk(:down)
const up = Move.walk(:up)
const kick = Move.kick(:east)

test "a step costs a sip, and a steep climb or a kick costs two" {
  expect moved([east]).water == starting_water - 1
  expect moved([south, north]).water == starting_water - 2
  expect moved([east, west]).water == starting_water - 3
  expect moved([kick]).water == starting_water - 2
}

test "the viper follows the slides, and edging past it costs three more sips" {
  expect moved([south, south, south]).water == starting_water - 6
  expect moved([kick, south, south, south]).water == starting_water - 5
  expect moved([kick]).viper == plot("F1")
  expect moved([kick, east, east, east, east, east]).water == starting_water - 10
}

test "each thing answers its own length of slide" {
  expect moved([kick]).things == [:wedged, :wedged, :wedged, :wedged, :heard]
  expect moved([south, east, kick]).things == [:wedged, :wedged, :wedged, :heard, :wedged]
  expect moved([south, east, east, east, east, kick]).things
    == [:heard, :wedged, :wedged, :wedged, :wedged]
}

test "a thing that has been heard stays out of reach under sand" {
  expect moved([south, east, kick, north]).progress(:bell) == :heard
  expect moved([south, east, kick, north, kick]).progress(:bell) == :found
}

test "the cistern has to be heard, and gives its water once" {
  var deaf = Game { ..moved([south, kick, down]), things: [:wedged; thing_count] }
  _ = deaf.play(south)
  expect deaf.progress(:cistern) == :wedged and deaf.water == starting_water - 5

  expect moved([south, kick, down, south]).water == starting_water - 5 + cistern_water
  expect moved([south, kick, down, south, north, south]).water == starting_water - 7 + cistern_water
}

test "the shovel is only found from its cellar, once it has been heard" {
  expect moved([south, kick, down, south, east, north]).progress(:shovel) == :wedged
  expect moved([south, east, east, kick, west, kick]).progress(:shovel) == :heard
  expect moved([south, east, east, kick, down, west]).progress(:shovel) == :found
}

test "stairs lead to the tunnel once they're bare, and the tunnel has walls" {
  expect moved([south, kick, down, south, east, north, east]).at == under("C2")
  expect moved([south, kick, down, up]).at == on("A2")
  expect moved([kick]).attempt(down) fails :no_stairs
  expect moved([south, kick]).attempt(up) fails :no_stairs
  expect moved([south]).attempt(down) fails :stairs_buried
  expect moved([south, kick, down, south, east, north, east]).attempt(up) fails :stairs_buried
  expect moved([south, kick, down]).attempt(each(east, west, north)) fails :wall
  expect moved([south, kick, down]).attempt(kick) fails :underground
}

test "a cave-in blocks the tunnel" {
  game = moved([south, kick, down, south])
  game.attempt(east)

  var floor = copy game.dune.floor
  floor[plot("B3")] = 0
  var fallen = Dune(floor, game.dune.sand, cracked_roof: plot("B3"))
  expect fallen.kick(plot("A3"), :east).falls_through
  expect Game { ..game, dune: fallen }.attempt(east) fails :caved_in
}

test "walking out with all four keepsakes wins" {
  fetch_shovel = [south, kick, down, south, east, north, east, west, south, west, north, up]
  both_yards: List<Move> = [south, east, east, kick, west, west, north]
  top_row: List<Move> = [east, kick, east, east, kick, east, kick, east]
  everything = both_yards + fetch_shovel[..] + [north] + top_row
  expect moved(everything + [Move.leave]).is_won()
  expect not moved(everything).is_won()
  expect not moved(top_row + [Move.leave]).is_won()
}

test "moves that make no sense are refused" {
  expect staircase().attempt(west) fails :open_desert
  expect staircase().attempt(:leave) fails :not_at_gate
  expect staircase().attempt(:kick(:south)) fails :no_slide(:too_gentle)
  expect moved([east, east, east, east, east, :leave]).attempt(west) fails :already_left
}

test "without water you can still leave, but not walk or kick" {
  expect Game { ..staircase(), water: 1 }.attempt(kick) fails :too_thirsty
  expect Game { ..staircase(), water: 0 }.attempt(east) fails :too_thirsty
  Game { ..staircase(), water: 0, at: on("F1") }.attempt(:leave)
}

const dig = Move.dig(:east, 1)

// Ends on the bare floor of C2, with the shovel.
const with_shovel = [south, east, east, kick, down, west, east, up]

test "a dig needs the shovel in the bag, and two sips for each shovelful" {
  expect staircase().attempt(dig) fails :no_shovel
  expect moved([south, east, east, kick, west]).attempt(dig) fails :no_shovel

  heap = moved(with_shovel[..] + [east, dig, east])
  expect heap.water == moved(with_shovel).water - 4
  expect Game { ..heap, water: 3 }.attempt(:dig(:east, 2)) fails :too_thirsty
  expect Game { ..heap, water: 0 }.attempt(:dig(:east, 3)) fails :no_dig(:only(2))
  Game { ..heap, water: 4 }.attempt(:dig(:east, 2))
}

test "a dig bares a loose thing, but loosens nothing and leaves the viper" {
  game = moved(with_shovel[..] + [east, east, north, dig])
  expect game.is_within_reach(:teacups) and game.progress(:teacups) == :wedged
  expect game.viper == plot("F2")
  expect moved(with_shovel[..] + [east, east, kick, north, dig]).progress(:teacups) == :found
}

test "no run of moves loses sand or a find, and a refused move is free" (seed: Int) {
  var game = random_start(seed), rng = random.new(seed)
  sand = game.dune.sand.sum()
  for _ in 0..100 {
    before = game
    direction = Direction.all[rng.below(4)]
    moves: [Move; 6] = [
      :kick(direction),
      :kick(direction),
      :walk(:along(direction)),
      kick,
      down,
      up,
    ]
    move = moves[rng.below(6)]
    _ = game.play(move) catch _ { expect game == before }

    expect game.dune.sand.sum() + game.dune.fallen_sand == sand
    expect Thing.all.all(
      thing => before.progress(thing) != :found or game.progress(thing) == :found
    )
  }
}

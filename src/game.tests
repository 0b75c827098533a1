import random
import ./fixtures { plot, staircase }

fn after(moves: [Move]) -> Game {
  var game = staircase()
  for move in moves { _ = game.play(move) }
  game
}

fn Game.attempt(self, move: Move) {
  var trial = copy self
  _ = trial.play(move)
}

const east = Move.walk(:east)
const west = Move.walk(:west)
const south = Move.walk(:south)
const north = Move.walk(:north)
const kick = Move.kick(:east)

test "a step costs a sip, and a steep climb or a kick costs two" {
  expect after([east]).water == starting_water - 1
  expect after([south, north]).water == starting_water - 2
  expect after([east, west]).water == starting_water - 3
  expect after([kick]).water == starting_water - 2
}

test "each thing answers its own length of slide" {
  expect after([kick]).things == [:wedged, :wedged, :wedged, :wedged, :heard]
  expect after([south, east, kick]).things == [:wedged, :wedged, :wedged, :heard, :wedged]
  expect after([south, east, east, east, east, kick]).things
    == [:heard, :wedged, :wedged, :wedged, :wedged]
}

test "a thing that has been heard stays out of reach under sand" {
  expect after([south, east, kick, north]).progress(:bell) == :heard
  expect after([south, east, kick, north, kick]).progress(:bell) == :found
}

test "the cistern has to be heard, and gives its water once" {
  expect after([south, east, kick]).progress(:cistern) == :wedged
  expect after([kick, south, east, kick]).water == starting_water - 6 + cistern_water
  expect after([kick, south, east, kick, north, south]).water == starting_water - 8 + cistern_water
}

test "walking out with all four keepsakes wins" {
  expect after([east, kick, east, kick, east, kick, east, kick, east, :leave]).is_won()
  expect not after([east, kick, east, kick, east, kick, east, kick, east]).is_won()
  expect not after([east, east, kick, east, kick, east, kick, east, :leave]).is_won()
}

test "moves that make no sense are refused" {
  expect staircase().attempt(west) fails :open_desert
  expect staircase().attempt(:leave) fails :not_at_gate
  expect staircase().attempt(:kick(:south)) fails :no_slide(:too_gentle)
  expect after([east, east, east, east, east, :leave]).attempt(west) fails :already_left
}

test "without water you can still leave, but not walk or kick" {
  expect Game { ..staircase(), water: 1 }.attempt(kick) fails :too_thirsty
  expect Game { ..staircase(), water: 0 }.attempt(east) fails :too_thirsty
  Game { ..staircase(), water: 0, at: plot("F1") }.attempt(:leave)
}

test "no run of moves loses sand or a find, and a refused move is free" (seed: Int) {
  var rng = random.new(seed)
  layout = village.lay_out(edit rng)
  var game = Game(layout, village.bury(edit rng))
  sand = game.dune.sand.sum()
  for _ in 0..100 {
    before = game
    direction = Direction.all[rng.below(4)]
    move: Move = if rng.chance(0.6) { :kick(direction) } else { :walk(direction) }
    _ = game.play(move) catch _ { expect game == before }

    expect game.dune.sand.sum() == sand
    expect Thing.all.all(
      thing => before.progress(thing) != :found or game.progress(thing) == :found
    )
  }
}

// Turns a seed into a village that can be won. Chance and the solver propose, and a replay decides.
import random
import ./game { Flask, Game }
import ./route { Action }
import ./solver { Line }
import ./village

// The solver knows where everything is. A player has to listen first, and needs water to spare.
const min_spare_water = 30

// With fewer kicks than this, their order hardly matters.
const min_kicks = 7

// Of some 30,000 villages, these need the fewest sips. Each is a seed, and its smallest flask.
const thriftiest: List<(Int, Flask)> = [
  (58077, 5),
  (63245, 5),
  (4981, 6),
  (5492, 6),
  (8054, 6),
  (11789, 6),
  (12400, 6),
  (51848, 6),
  (52731, 6),
  (57199, 6),
  (63436, 6),
  (65043, 6),
]

// Returns some seeds that the flask can win. For a tiny one, they'd take minutes to find by chance.
pub fn thrifty_seeds(flask: Flask) -> List<Int> {
  thriftiest.filter(((_, least)) => least <= flask).map(((seed, _)) => seed)
}

pub type Puzzle { pub readonly start: Game, pub readonly solution: List<Action> }
  claim @start.is_fresh(@start.water) and wins(@start, @solution)

// Whether the actions recover everything, including the cistern, and walk out, without digging.
pub fn wins(start: Game, actions: [Action]) -> Bool {
  var game = start
  for action in actions {
    if action is :move(:dig(_, _)) { return false }
    _ = route.perform(edit game, action) catch _ { return false }
  }

  game.is_won() and game.progress(:cistern) == :found
}

// Most random villages are passed over, but a keeper usually turns up within a tenth of a second.
// It may use no port, so that nothing but the seed can choose the village.
pub fn Puzzle.new(seed: Int) -> Puzzle uses nothing {
  claim result.start.water == 60

  var rng = random.new(seed)
  loop {
    layout = village.lay_out(edit rng)
    start = Game(layout, layout.bury(edit rng))
    line = solver.solve(start, :without_digs) else continue
    if not is_worth_playing(line) { continue }
    if not wins(start, line.actions) { panic("the solver's way wins when it's played") }
    return Puzzle { start, solution: line.actions }
  }
}

// Returns the same village with another flask, or none if that's below the village's limit, which
// is the smallest flask that a way to win is found on.
pub fn Puzzle.with_flask(self, flask: Flask) -> Puzzle? uses nothing {
  claim if result is some(puzzle) {
    puzzle.start.is_fresh(flask)
      and puzzle.start.village == @start.village
      and puzzle.start.dune == @start.dune
  }

  // A flask that the solution wins on is always given, and keeps that solution for its hints.
  claim if wins(Game(@start.village, @start.dune, flask), @solution) {
    result is some(puzzle) and puzzle.solution == @solution
  }

  claim if flask == @start.water { result == self }
  claim if @solved_on(flask) is some(puzzle) { result == puzzle }
  claim (result is none) == every searched in 1..=flask { @solved_on(searched) is none }

  // The search can miss on one flask a way that it finds on a smaller one.
  for searched in reverse 1..flask + 1 {
    found = @solved_on(searched) else continue
    start = @start_with(flask)
    if not wins(start, found.solution) { panic("a way that wins still wins with more water") }
    return Puzzle { start, solution: found.solution }
  }

  none
}

// Returns the village's limit, given a flask that it has refused. That saves searching those again.
pub fn Puzzle.limit_above(self, refused: Flask) -> Flask {
  claim result > refused and @solved_on(result) is not none
  claim every flask in refused + 1..result { @solved_on(flask) is none }

  for flask in refused + 1..=@start.water {
    if @solved_on(flask) is not none { return flask }
  }

  panic("the solution wins on its own flask")
}

// Looks for a way on just this flask. If it finds one, that's the puzzle that `with_flask` gives.
pub fn Puzzle.solved_on(self, flask: Flask) -> Puzzle? uses nothing {
  claim if result is some(puzzle) { puzzle.start == @start_with(flask) }

  start = @start_with(flask)
  if wins(start, @solution) { return Puzzle { start, solution: @solution } }

  // The solution was found with water to spare, and there's often a thriftier one.
  line = try solver.solve_thoroughly(start)
  if not wins(start, line.actions) { panic("the solver's way wins when it's played") }
  Puzzle { start, solution: line.actions }
}

// A village has one limit, which every refusal names. It gives just the flasks from there up.
pub proof fn has_one_limit(usual: Puzzle, refused: Flask, flask: Flask) {
  claim if usual.with_flask(refused) returns none
      and usual.limit_above(refused) returns limit
      and usual.with_flask(flask) returns given {
    (given is not none) == (flask >= limit)
  }
}

fn Puzzle.start_with(self, flask: Flask) -> Game { Game(@start.village, @start.dune, flask) }

fn is_worth_playing(line: Line) -> Bool {
  line.game.progress(:cistern) == :found
    and line.game.water >= min_spare_water
    and line.actions.count(action => action is :move(:kick(_))) >= min_kicks
}

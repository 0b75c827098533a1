// Turns a seed into a village that can be won. Chance and the solver propose, and a replay decides.
import random
import ./game { Flask, Game }
import ./route { Action }
import ./solver { Branch }
import ./village

// The solver knows where everything is. A player has to listen first, and needs water to spare.
const min_spare_water = 30

// With fewer kicks than this, their order hardly matters.
const min_kicks = 7

pub type Puzzle { pub readonly start: Game, pub readonly solution: List<Action> }
  claim @start.is_fresh(@start.water) and wins(@start, @solution)

// Whether the actions recover everything, including the cistern, and walk out, without digging.
pub fn wins(start: Game, actions: [Action]) -> Bool {
  var game = start
  for action in actions {
    if action is :move(:dig(_, _)) { return false }
    _ = route.perform(edit game, action) catch _ { return false }
  }

  game.is_won() and game.progress(:cistern) == :found
}

// A way is replayed before it's trusted, so that a fault in the search can't reach a player.
fn replayed(start: Game, solution: [Action]) -> Puzzle {
  proved require start.is_fresh(start.water)

  if not wins(start, solution) { panic("a way that was found wins when it's replayed") }
  Puzzle { start, solution }
}

// Most random villages are passed over, but a keeper usually turns up within a tenth of a second.
// It may use no port, so that nothing but the seed can choose the village.
pub fn Puzzle.new(seed: Int) -> Puzzle uses nothing {
  claim result.start.water == 60

  var rng = random.new(seed)
  loop {
    layout = village.lay_out(edit rng)
    start = Game(layout, layout.bury(edit rng))
    branch = solver.solve(start, :without_digs) else continue
    if is_worth_playing(branch) { return replayed(start, branch.actions) }
  }
}

fn is_worth_playing(branch: Branch) -> Bool {
  branch.game.progress(:cistern) == :found
    and branch.game.water >= min_spare_water
    and branch.actions.count(action => action is :move(:kick(_))) >= min_kicks
}

// The flask has one rule. A village's limit is the smallest flask that a search finds a way on. It
// gives just the flasks from there up, and every refusal names that limit.
pub proof fn has_one_limit(usual: Puzzle, refused: Flask, flask: Flask) {
  claim if usual.search_flasks_up_to(refused) returns none
      and usual.limit_after_refusal(refused) returns limit
      and usual.search_flasks_up_to(flask) returns given {
    (given is not none) == (flask >= limit)
  }
}

// Returns the same village with this flask, or none if that's below its limit. A search can miss on
// one flask a way that it finds on a smaller one, so each smaller one is searched before giving up.
pub fn Puzzle.search_flasks_up_to(self, flask: Flask) -> Puzzle? uses nothing {
  // You get a new game with just that water, and nothing else in the village changes.
  claim if result is some(puzzle) {
    puzzle.start.is_fresh(flask)
      and puzzle.start.village == @start.village
      and puzzle.start.dune == @start.dune
  }

  // A flask that the solution wins on, such as the usual one, is given and keeps the same hints.
  claim if wins(Game(@start.village, @start.dune, flask), @solution) {
    result is some(puzzle) and puzzle.solution == @solution
  }

  // A village that's drawn at random, by searching one flask, is the same when its seed is typed.
  claim if @search_one_flask(flask) is some(puzzle) { result == puzzle }

  // Just the flasks below the limit are refused. `has_one_limit` rests on this.
  claim (result is none) == every searched in 1..=flask { @search_one_flask(searched) is none }

  for searched in reverse 1..flask + 1 {
    if @search_one_flask(searched) is some(found) {
      return replayed(@new_game(flask), found.solution)
    }
  }

  none
}

// Returns the village's limit. The refusal has searched the smaller flasks, so this skips them.
pub fn Puzzle.limit_after_refusal(self, refused: Flask) -> Flask {
  proved require every flask in 1..=refused { @search_one_flask(flask) is none }
  claim result > refused and @search_one_flask(result) is not none
  claim every flask in 1..result { @search_one_flask(flask) is none }

  for flask in refused + 1..=@start.water {
    if @search_one_flask(flask) is not none { return flask }
  }

  panic("the solution wins on its own flask")
}

// Looks for a way on just this flask. Finding none doesn't show that it's below the limit.
pub fn Puzzle.search_one_flask(self, flask: Flask) -> Puzzle? uses nothing {
  claim if result is some(puzzle) { puzzle.start == @new_game(flask) }

  start = @new_game(flask)
  if wins(start, @solution) { return Puzzle { start, solution: @solution } }

  // The solution was found with water to spare, and there's often a thriftier one.
  branch = try solver.solve_thoroughly(start)
  replayed(start, branch.actions)
}

fn Puzzle.new_game(self, flask: Flask) -> Game { Game(@start.village, @start.dune, flask) }

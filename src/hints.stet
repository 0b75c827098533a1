// What to do next. The solver can lose sight of a way that it found a turn ago, so every position
// along a way is remembered, and keeps its hint however the player comes to it.
import ./game { Game }
import ./grid { Spot, plot_count }
import ./route { Action, Routes }
import ./solver

// Each of these turns wins, or leads to another of these positions.
pub type Hints { next_turns: Map<Game, Action> }

pub fn Hints.new(start: Game, solution: [Action]) -> Hints {
  var hints = Hints { next_turns: Map() }
  hints.remember(start, solution)
  hints
}

// Returns none if no way to win can be seen.
pub fn Hints.next_turn(edit self, game: Game) -> Action? {
  if not @next_turns.has(game) { @remember(game, try @find_way(game)) }
  @next_turns.get(game)
}

// Returns a trip to a remembered position if there is one, and otherwise a whole new way to win.
fn Hints.find_way(self, game: Game) -> List<Action>? {
  routes = Routes(game)
  for plot in 0..plot_count {
    for spot in [Spot { plot }, Spot { plot, is_below: true }] {
      there = routes.travel(game, spot) catch _ { continue }
      if @next_turns.has(there) { return [:go(spot)] }
    }
  }

  solver.solve(game)?.actions
}

fn Hints.remember(edit self, start: Game, way: [Action]) {
  var game = copy start
  for action in way {
    if @next_turns.has(game) { return }  // From here on, an earlier way will do.
    @next_turns[game] = action
    _ = route.perform(edit game, action) catch _ { panic("a way to win can be played") }
  }
}

// What to do next. The solver can lose sight of a way that it found a turn ago, so every position
// along a way is remembered, and keeps its hint however the player comes to it.
import ./game { Game }
import ./grid { Spot, plot_count }
import ./route { Action, Routes }
import ./solver { Digging }

pub type Hints {
  given: Map<Game, Action>,  // A way without digs that's seen later doesn't change these.
  without_digs: Ways,
  with_digs: Ways,
}

pub fn Hints.new(start: Game, solution: [Action]) -> Hints {
  var without_digs = Ways { digging: :without_digs }
  without_digs.remember(start, solution)
  Hints { given: Map(), without_digs, with_digs: Ways { digging: :with_digs } }
}

pub type Advice = play(Action) | undo(Int)

// Takes each position that the player has been through, from the start to where they stand.
pub fn Hints.advise(edit self, games: [Game]) -> Advice {
  for at, game in reverse games {
    turn = @next_turn(game) else continue
    return if at == games.size - 1 { :play(turn) } else { :undo(games.size - 1 - at) }
  }

  panic("the solution wins from the start")
}

// Asking again gives the same answer, whatever was asked before. Claims can't call `advise` itself.
pub fn is_steady(hints: Hints, games: [Game]) -> Bool {
  claim result

  var asked = copy hints
  first = asked.advise(games)
  asked.advise(games) == first
}

// Returns none if no way to win can be seen. Even partway along a way with digs, it looks for one
// without them first.
fn Hints.next_turn(edit self, game: Game) -> Action? {
  if not @given.has(game) {
    @given[game] = try (@without_digs.next_turn(game) else @with_digs.next_turn(game))
  }

  @given.get(game)
}

// Each of these turns wins, or leads to another of these positions.
type Ways { digging: Digging, next_turns: Map<Game, Action> = Map() }

fn Ways.next_turn(edit self, game: Game) -> Action? {
  if not @next_turns.has(game) { @remember(game, try @find_way(game)) }
  @next_turns.get(game)
}

// Returns a trip to a remembered position if there is one, and otherwise a whole new way to win.
fn Ways.find_way(self, game: Game) -> List<Action>? {
  routes = Routes(game)
  for plot in 0..plot_count {
    for spot in [Spot { plot }, Spot { plot, is_below: true }] {
      there = routes.travel(game, spot) catch _ { continue }
      if @next_turns.has(there) { return [:go(spot)] }
    }
  }

  solver.solve(game, @digging)?.actions
}

fn Ways.remember(edit self, start: Game, way: [Action]) {
  var game = copy start
  for action in way {
    if @next_turns.has(game) { return }  // From here on, an earlier way will do.
    @next_turns[game] = action
    _ = route.perform(edit game, action) catch _ { panic("a way to win can be played") }
  }
}

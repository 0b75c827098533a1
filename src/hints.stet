// What to do next. The solver can lose sight of a way that it found a turn ago, so every position
// along a way is remembered, and keeps its hint however the player comes to it.
import ./game { Game }
import ./grid { Spot }
import ./route { Action, Routes }
import ./solver { Digging }

pub type Hints {
  given: Map<Game, Action>,  // A way without digs that's seen later doesn't change these.
  without_digs: Ways,
  with_digs: Ways,
}

pub fn Hints.new(start: Game, solution: [Action]) -> Hints {
  var without_digs = Ways { digging: :without_digs }
  without_digs.remember(start, solution)
  Hints { given: Map(), without_digs, with_digs: Ways { digging: :with_digs } }
}

pub type Advice = play(Action) | undo(Int)

// Takes each position that the player has been through, from the start to where they stand.
pub fn Hints.advise(edit self, games: [Game]) -> Advice {
  at = @last_with_way(games)
  if at < games.size - 1 { return :undo(games.size - 1 - at) }
  :play(@given.get(games[at]) else panic("this position has its hint"))
}

// Returns the latest position that a way to win can be seen from, and gives it its hint.
fn Hints.last_with_way(edit self, games: [Game]) -> Int {
  // These claims, and the invariants here and in `search_back`, are steps toward `is_steady`.
  claim @is_last_with_way(games, result)
  claim every at in 0..games.size {
    if (old self).is_last_with_way(games, at) { result == at and identical(self, old self) }
  }

  var at = @search_back(games)

  // A way that was only just found may lead through or past a later position, where the search
  // had missed it.
  while games.find_last_where(game => @has_way_at_hand(game)) is some(later) and later > at {
    invariant 0 <= at < games.size and @given.has(games[at])
    invariant every i in at + 1..games.size { @search_misses(games[i]) }
    invariant every i in 0..games.size {
      if (old self).is_last_with_way(games, i) { at == i and identical(self, old self) }
    }

    at = later
    _ = @settle_hint(games[at]) else panic("a way is known from there")
  }

  at
}

// Searches from each position, latest first, until it sees a way.
fn Hints.search_back(edit self, games: [Game]) -> Int {
  for at, game in reverse games {
    invariant identical(self, old self)
    invariant every later in at..games.size {
      not @has_way_at_hand(games[later]) and @search_misses(games[later])
    }

    if @settle_hint(game) is not none { return at }
  }

  panic("the solution wins from the start")
}

// Whether a way to win can be seen without searching.
fn Hints.has_way_at_hand(self, game: Game) -> Bool {
  @given.has(game) or @without_digs.can_join_from(game) or @with_digs.can_join_from(game)
}

// Gives a position the hint that it will keep, or returns none if no way to win can be seen. Even
// partway along a way with digs, it looks for one without them first.
fn Hints.settle_hint(edit self, game: Game) -> Action? {
  if not @given.has(game) {
    @given[game] = try (@without_digs.next_turn(game) else @with_digs.next_turn(game))
  }

  @given.get(game)
}

// The ways to win that have been seen, as the next turn from each position along them. Each of
// these turns wins, or leads to another of these positions.
type Ways { digging: Digging, next_turns: Map<Game, Action> = Map() }

// Looks for a way from this position if it isn't on one, and remembers what it finds.
fn Ways.next_turn(edit self, game: Game) -> Action? {
  if not @next_turns.has(game) { @remember(game, try @find_way(game)) }
  @next_turns.get(game) else panic("a way has a first turn")
}

// Whether this position is on one of the ways, or a single trip from one.
fn Ways.can_join_from(self, game: Game) -> Bool {
  @next_turns.has(game) or @trip_to_way(game) is not none
}

// Returns a trip to a remembered position if there is one, and otherwise a whole new way to win.
fn Ways.find_way(self, game: Game) -> List<Action>? {
  if @trip_to_way(game) is some(spot) { return [:go(spot)] }
  solver.solve(game, @digging)?.actions
}

fn Ways.trip_to_way(self, game: Game) -> Spot? {
  routes = Routes(game)
  for spot in grid.spots {
    there = routes.travel(game, spot) catch _ { continue }
    if @next_turns.has(there) { return spot }
  }

  none
}

fn Ways.remember(edit self, start: Game, way: [Action]) {
  var game = copy start
  for action in way {
    if @next_turns.has(game) { return }  // From here on, an earlier way will do.
    @next_turns[game] = action
    _ = route.perform(edit game, action) catch _ { panic("a way to win can be played") }
  }
}

// The rest is for the proof that a hint is steady. No game runs it.

// Asking again gives the same answer, whatever was asked before. Claims can't call `advise` itself.
pub fn is_steady(hints: Hints, games: [Game]) -> Bool {
  claim result

  var asked = copy hints
  first = asked.advise(games)
  asked.advise(games) == first
}

// Whether this position has its hint, and no way can be seen from any later one.
spec fn Hints.is_last_with_way(self, games: [Game], at: Int) -> Bool {
  0 <= at < games.size and @given.has(games[at]) and every later in at + 1..games.size {
    not @has_way_at_hand(games[later]) and @search_misses(games[later])
  }
}

spec fn Hints.search_misses(self, game: Game) -> Bool {
  solver.solve(game, @without_digs.digging) is none
    and solver.solve(game, @with_digs.digging) is none
}

// Searches for a way to win. It keeps only the most promising games after each turn, so it can miss
// a way that exists.
import ./boom { Thing }
import ./game { Game }
import ./grid { Direction, Spot, plot_count }
import ./route { Action, Routes }

const beam_width = 40

// What progress is worth, in sips of water.
const heard_worth = 7
const found_worth = 18
const sand_worth = 2

pub data Line { game: Game, actions: List<Action> }

pub fn solve(game: Game) -> Line? {
  var beam: List<Line> = [Line { game, actions: [] }]

  // This ends, because each turn either spends water or finds something.
  while not beam.is_empty() {
    wins = beam.filter_map(line => walk_out(line))
    if wins.max_by(line => line.game.water) is some(best) { return best }
    beam = most_promising(beam.flat_map(line => next_lines(line)))
  }

  none
}

fn Line.trip(self, routes: Routes, spot: Spot) -> Line? {
  if spot == @game.at { return self }
  game = routes.travel(@game, spot) catch _ { return none }
  Line { game, actions: @actions + [Action.go(spot)] }
}

fn walk_out(line: Line) -> Line? {
  if not line.game.has_every_keepsake() { return none }
  var out = try line.trip(Routes(line.game), Spot { plot: line.game.village.gate })
  _ = out.game.play(:leave) catch _ { panic("leaving is free at the gate") }
  out.actions.push(:move(:leave))
  out
}

// Every kick on the dune, and every trip that would pick something up.
fn next_lines(line: Line) -> List<Line> {
  routes = Routes(line.game)
  var lines = List<Line>()
  for plot in 0..plot_count {
    slopes = Direction.all.filter(direction => line.game.dune.can_slide(plot, direction))
    if slopes.is_empty() { continue }
    there = line.trip(routes, Spot { plot }) else continue
    for direction in slopes {
      var game = there.game
      _ = game.play(:kick(direction)) catch _ { continue }
      lines.push(Line { game, actions: there.actions + [Action.move(:kick(direction))] })
    }
  }

  for thing in Thing.all {
    if line.game.progress(thing) != :heard { continue }
    there = line.trip(routes, line.game.village.hiding_place(thing)) else continue
    if there.game.progress(thing) == :found { lines.push(there) }
  }

  lines
}

// Of games that differ only in their water or their viper, this keeps the best.
fn most_promising(take lines: List<Line>) -> List<Line> {
  lines.sort_by_int(line => -promise(line.game))
  var kept = List<Line>()
  for line in take lines {
    if kept.size == beam_width { break }
    is_repeat = kept.any(
      other => other.game.at == line.game.at
        and other.game.things == line.game.things
        and other.game.dune == line.game.dune
    )
    if not is_repeat { kept.push(line) }
  }

  kept
}

fn promise(game: Game) -> Int {
  game.water + Thing.all.sum(thing => match game.progress(thing) {
    :wedged => -sand_worth * sand_in_the_way(game, thing)
    :heard => heard_worth - sand_worth * sand_in_the_way(game, thing)
    :found => found_worth
  })
}

fn sand_in_the_way(game: Game, thing: Thing) -> Int {
  spot = game.village.hiding_place(thing)
  [first_yard, _, _, _, last_yard] = game.village.tunnel
  sand = game.dune.sand
  if spot.is_below { min(sand[first_yard], sand[last_yard]) } else { sand[spot.plot] }
}

// Tells early that a game's water can't last, so that a search needn't follow it. Every estimate
// here errs low, since it ignores climbs, the viper and the order of the slides.
import ./boom { Thing, thing_count }
import ./game { Game, Progress, cistern_water, kick_cost, step_cost }
import ./grid { Spot }
import ./village { Village }

// It's false only if there's no way to recover everything, including the cistern, without digging.
pub fn may_last(game: Game) -> Bool {
  if game.progress(:cistern) == :found { return sips_to_finish(game) <= game.water }
  not game.has_left
    and sips_to_cistern(game) <= game.water
    and sips_to_finish(game) <= game.water + cistern_water
}

fn sips_to_cistern(game: Game) -> Int {
  steps = steps_between(game.village, game.at, game.village.hiding_place(:cistern))
  step_cost * steps + if game.progress(:cistern) == :wedged { kick_cost } else { 0 }
}

// A kick sounds one note and bares one plot at most, but it may do both at once.
fn sips_to_finish(game: Game) -> Int {
  notes = Thing.all.count(thing => game.progress(thing) == :wedged)
  buried = Thing.all.count(thing => {
    spot = game.village.hiding_place(thing)
    game.progress(thing) != :found and not spot.is_below and not game.dune.is_bare(spot.plot)
  })

  kick_cost * max(notes, buried) + step_cost * steps_to_finish(game.village, game.at, game.things)
}

// Returns the shortest walk to the gate that passes every thing that's still to be found.
fn steps_to_finish(village: Village, from: Spot, things: [Progress; thing_count]) -> Int {
  var fewest: Int? = none
  for thing in Thing.all {
    if things[Int(thing)] == :found { continue }
    var rest = things
    rest[Int(thing)] = :found
    next = village.hiding_place(thing)
    steps = steps_between(village, from, next) + steps_to_finish(village, next, rest)
    fewest = min(steps, fewest else steps)
  }

  fewest else steps_between(village, from, Spot { plot: village.gate })
}

fn steps_between(village: Village, from: Spot, to: Spot) -> Int {
  if from.is_below == to.is_below { return grid.distance(from.plot, to.plot) }
  [well_yard, _, _, _, fig_yard] = village.tunnel
  1 + min(
    grid.distance(from.plot, well_yard) + grid.distance(well_yard, to.plot),
    grid.distance(from.plot, fig_yard) + grid.distance(fig_yard, to.plot),
  )
}

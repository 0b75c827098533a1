// Tells early that a game's water can't last, so that a search needn't follow it. Every estimate
// here errs low, since it ignores climbs, the viper and the order of the slides.
import ./boom { Thing, thing_count }
import ./game { Game, Progress, cistern_water, kick_cost, step_cost }
import ./grid { Spot }
import ./village { Village }

// It's false only if there's no way to recover everything, including the cistern, without digging.
pub fn may_last(game: Game) -> Bool {
  if game.progress(:cistern) == :found { return may_finish(game, game.water) }
  not game.has_left
    and sips_to_cistern(game) <= game.water
    and may_finish(game, game.water + cistern_water)
}

fn sips_to_cistern(game: Game) -> Int {
  steps = steps_between(game.village, game.at, game.village.hiding_place(:cistern))
  step_cost * steps + if game.progress(:cistern) == :wedged { kick_cost } else { 0 }
}

// A kick sounds one note and bares one plot at most, but it may do both at once.
fn may_finish(game: Game, sips: Int) -> Bool {
  notes = Thing.all.count(thing => game.progress(thing) == :wedged)
  buried = Thing.all.count(thing => {
    spot = game.village.hiding_place(thing)
    game.progress(thing) != :found and not spot.is_below and not game.dune.is_bare(spot.plot)
  })

  may_walk_out(game.village, game.at, game.things, sips - kick_cost * max(notes, buried))
}

// Whether the sips cover a walk to the gate that passes every thing that's still to be found.
fn may_walk_out(village: Village, from: Spot, things: [Progress; thing_count], sips: Int) -> Bool {
  // No detour is shorter than going straight there.
  if step_cost * steps_between(village, from, Spot { plot: village.gate }) > sips { return false }
  for thing in Thing.all {
    if things[Int(thing)] == :found { continue }
    var rest = things
    rest[Int(thing)] = :found
    next = village.hiding_place(thing)
    sips_left = sips - step_cost * steps_between(village, from, next)
    if may_walk_out(village, next, rest, sips_left) { return true }
  }

  things.all(progress => progress == :found)
}

fn steps_between(village: Village, from: Spot, to: Spot) -> Int {
  if from.is_below == to.is_below { return grid.distance(from.plot, to.plot) }
  well_yard = village.tunnel.plot_of(:well_stairs)
  fig_yard = village.tunnel.plot_of(:fig_stairs)
  1 + min(
    grid.distance(from.plot, well_yard) + grid.distance(well_yard, to.plot),
    grid.distance(from.plot, fig_yard) + grid.distance(fig_yard, to.plot),
  )
}

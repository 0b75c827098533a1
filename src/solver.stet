// Searches for a way to win. It keeps only the most promising games after each turn, so it can miss
// a way that exists.
import ./boom { Thing, thing_count }
import ./dune { Dune }
import ./game { Game, Progress }
import ./grid { Direction, Spot, plot_count }
import ./route { Action, Routes }
import ./thirst

const beam_width = 40

// These decide a village's limit. In villages 0 to 199, the widest found a way on every flask that
// a complete search could win on, where a width of 3,000 missed two.
const thorough_widths = [100, 1_000, 10_000]

// What progress is worth, in sips of water.
const heard_worth = 7
const found_worth = 18
const sand_worth = 2

// In a search that may dig, the shovel counts this many times over, so that it's fetched early.
const shovel_weight = 3

pub type Digging = without_digs | with_digs

// Some turns that the search has tried, and the game that they lead to.
pub data Branch { game: Game, actions: List<Action> }

pub fn solve(game: Game, digging: Digging = :without_digs) -> Branch? {
  search(game, digging, beam_width, _ => true)
}

// Looks much harder, for a way that recovers everything, including the cistern, without digging.
pub fn solve_thoroughly(game: Game) -> Branch? {
  for width in thorough_widths {
    if search(game, :without_digs, width, thirst.may_last) is some(branch) { return branch }
  }

  none
}

fn search(game: Game, digging: Digging, width: Int, is_hopeful: fn(Game) -> Bool) -> Branch? {
  var beam: List<Branch> = [Branch { game, actions: [] }]

  // This ends, because each turn either spends water or finds something.
  while not beam.is_empty() {
    wins = beam.filter_map(branch => walk_out(branch)).filter(branch => is_hopeful(branch.game))
    if wins.max_by(branch => branch.game.water) is some(best) { return best }
    hopeful = beam.map(branch => {
      var branches = next_branches(branch, digging)
      branches.retain(next => is_hopeful(next.game))
      branches
    })

    beam = most_promising(hopeful, digging, width)
  }

  none
}

// Adds one more turn. Joining with `+` would allocate twice, in the hottest loop.
fn Branch.then(self, action: Action, take game: Game) -> Branch {
  var actions = List<Action>()
  actions.reserve(@actions.size + 1)
  actions.extend(@actions)
  actions.push(action)
  Branch { game, actions }
}

fn Branch.trip(self, routes: Routes, spot: Spot) -> Branch? {
  if spot == @game.at { return self }
  game = routes.travel(@game, spot) catch _ { return none }
  @then(:go(spot), game)
}

fn walk_out(branch: Branch) -> Branch? {
  if not branch.game.has_every_keepsake() { return none }
  var out = try branch.trip(Routes(branch.game), Spot { plot: branch.game.village.gate })
  _ = out.game.play(:leave) catch _ { panic("leaving is free at the gate") }
  out.actions.push(:move(:leave))
  out
}

// Every kick on the dune, every trip that would pick something up, and any digs worth trying.
fn next_branches(branch: Branch, digging: Digging) -> List<Branch> {
  routes = Routes(branch.game)
  var branches = List<Branch>()
  for plot in 0..plot_count {
    slopes = Direction.all.filter(direction => branch.game.dune.can_slide(plot, direction))
    if slopes.is_empty() { continue }
    there = branch.trip(routes, Spot { plot }) else continue
    for direction in slopes {
      var game = there.game
      _ = game.play(:kick(direction)) catch _ { continue }
      branches.push(there.then(:move(:kick(direction)), game))
    }
  }

  for thing in Thing.all {
    if branch.game.progress(thing) != :heard { continue }
    there = branch.trip(routes, branch.game.village.hiding_place(thing)) else continue
    if there.game.progress(thing) == :found { branches.push(there) }
  }

  if digging == :with_digs and branch.game.has_shovel() {
    for spot in grid.spots {
      there = branch.trip(routes, spot) else continue
      branches.append(digs_from(there))
    }
  }

  branches
}

fn digs_from(branch: Branch) -> List<Branch> {
  var branches = List<Branch>()
  for direction in Direction.all {
    // Once a count is refused, so is every larger one.
    for count in 1..=branch.game.water {
      var game = branch.game
      _ = game.play(:dig(direction, count)) catch _ { break }
      if not is_worth_digging(branch.game, game) { continue }
      branches.push(branch.then(:move(:dig(direction, count)), game))
    }
  }

  branches
}

// There's nearly always somewhere to dig, and aimless digs would crowd better games out of the
// beam.
fn is_worth_digging(before: Game, after: Game) -> Bool {
  if before.at.is_below { return not after.dune.is_vault_blocked() }
  Thing.all.any(thing => match before.progress(thing) {
    :wedged =>
      is_on_the_way(before, thing) or (not can_sound(before, thing) and can_sound(after, thing))
    :heard => is_on_the_way(before, thing)
    :found => false
  })
}

// Whether you're on the stairs to a thing, or on its plot, or next door, where its sand has to go.
fn is_on_the_way(game: Game, thing: Thing) -> Bool {
  spot = game.village.hiding_place(thing)
  if spot.is_below {
    game.village.tunnel.has_stairs(game.at.plot)
  } else {
    grid.distance(game.at.plot, spot.plot) <= 1
  }
}

fn can_sound(game: Game, thing: Thing) -> Bool {
  for plot in 0..plot_count {
    for direction in Direction.all {
      slide = game.dune.preview(plot, direction) catch _ { continue }
      if slide.length == thing.length { return true }
    }
  }

  false
}

// Of games that differ only in their water or their viper, this keeps the best.
fn most_promising(groups: [List<Branch>], digging: Digging, width: Int) -> List<Branch> {
  // Branches are large and few are kept, so they're ranked where they lie.
  var ranked = List<read Branch>()
  for branches in groups {
    for branch in branches { ranked.push(branch) }
  }

  ranked.sort_by_int(branch => -promise(branch.game, digging))
  var kept = List<Branch>(), seen = Set<(Spot, [Progress; thing_count], Dune)>()
  for branch in ranked {
    if kept.size == width { break }
    if seen.add((branch.game.at, branch.game.things, branch.game.dune)) { kept.push(branch) }
  }

  kept
}

fn promise(game: Game, digging: Digging) -> Int {
  game.water + Thing.all.sum(thing => {
    if thing == :shovel and digging == :with_digs {
      shovel_weight * worth(game.progress(thing), sand_before_shovel(game))
    } else {
      worth(game.progress(thing), sand_in_the_way(game, thing))
    }
  })
}

fn worth(progress: Progress, sand: Int) -> Int {
  match progress {
    :wedged => -sand_worth * sand
    :heard => heard_worth - sand_worth * sand
    :found => found_worth
  }
}

// While the vault is blocked, only the fig yard's stairs lead to the shovel.
fn sand_before_shovel(game: Game) -> Int {
  fig_yard = game.village.tunnel.plot_of(:fig_stairs)
  if game.dune.is_vault_blocked() {
    game.dune.sand[fig_yard]
  } else {
    sand_in_the_way(game, :shovel)
  }
}

fn sand_in_the_way(game: Game, thing: Thing) -> Int {
  spot = game.village.hiding_place(thing)
  well_yard = game.village.tunnel.plot_of(:well_stairs)
  fig_yard = game.village.tunnel.plot_of(:fig_stairs)
  sand = game.dune.sand
  if spot.is_below { min(sand[well_yard], sand[fig_yard]) } else { sand[spot.plot] }
}

// Searches for a way to win. It keeps only the most promising games after each turn, so it can miss
// a way that exists.
import ./boom { Thing, thing_count }
import ./dune { Dune }
import ./game { Game, Progress }
import ./grid { Direction, Spot, plot_count }
import ./route { Action, Routes }
import ./thirst

const beam_width = 40

// These decide a village's limit. Even the widest misses the thriftiest way in about one village in
// 40, whose limit is then higher than it need be. A width of 3,000 misses more.
const thorough_widths = [100, 1_000, 10_000]

// What progress is worth, in sips of water.
const heard_worth = 7
const found_worth = 18
const sand_worth = 2

pub type Digging = without_digs | with_digs

// Some turns that the search has tried, and the game that they lead to.
pub data Branch { game: Game, actions: List<Action> }

pub fn solve(game: Game, digging: Digging = :without_digs) -> Branch? {
  search(game, digging, beam_width, _ => true)
}

// Looks much harder, for a way that recovers everything, including the cistern, without digging.
pub fn solve_thoroughly(game: Game) -> Branch? {
  for width in thorough_widths {
    if search(game, :without_digs, width, thirst.may_last) is some(branch) { return branch }
  }

  none
}

fn search(game: Game, digging: Digging, width: Int, is_hopeful: fn(Game) -> Bool) -> Branch? {
  var beam: List<Branch> = [Branch { game, actions: [] }]

  // This ends, because each turn either spends water or finds something.
  while not beam.is_empty() {
    wins = beam.filter_map(branch => walk_out(branch)).filter(branch => is_hopeful(branch.game))
    if wins.max_by(branch => branch.game.water) is some(best) { return best }
    hopeful = beam.map(branch => {
      var branches = next_branches(branch, digging)
      branches.retain(next => is_hopeful(next.game))
      branches
    })

    beam = most_promising(hopeful, digging, width)
  }

  none
}

// Adds one more turn. Joining with `+` would allocate twice, in the hottest loop.
fn Branch.then(self, action: Action, take game: Game) -> Branch {
  var actions = List<Action>()
  actions.reserve(@actions.size + 1)
  actions.extend(@actions)
  actions.push(action)
  Branch { game, actions }
}

fn Branch.trip(self, routes: Routes, spot: Spot) -> Branch? {
  if spot == @game.at { return self }
  game = routes.travel(@game, spot) catch _ { return none }
  @then(:go(spot), game)
}

fn walk_out(branch: Branch) -> Branch? {
  if not branch.game.has_every_keepsake() { return none }
  var out = try branch.trip(Routes(branch.game), Spot { plot: branch.game.village.gate })
  _ = out.game.play(:leave) catch _ { panic("leaving is free at the gate") }
  out.actions.push(:move(:leave))
  out
}

// Every kick on the dune, every trip that would pick something up, and any digs worth trying.
fn next_branches(branch: Branch, digging: Digging) -> List<Branch> {
  routes = Routes(branch.game)
  var branches = List<Branch>()
  for plot in 0..plot_count {
    slopes = Direction.all.filter(direction => branch.game.dune.can_slide(plot, direction))
    if slopes.is_empty() { continue }
    there = branch.trip(routes, Spot { plot }) else continue
    for direction in slopes {
      var game = there.game
      _ = game.play(:kick(direction)) catch _ { continue }
      branches.push(there.then(:move(:kick(direction)), game))
    }
  }

  for thing in Thing.all {
    if branch.game.progress(thing) != :heard { continue }
    there = branch.trip(routes, branch.game.village.hiding_place(thing)) else continue
    if there.game.progress(thing) == :found { branches.push(there) }
  }

  if digging == :with_digs and branch.game.has_shovel() {
    for spot in grid.spots {
      there = branch.trip(routes, spot) else continue
      branches.append(digs_from(there))
    }
  }

  branches
}

fn digs_from(branch: Branch) -> List<Branch> {
  var branches = List<Branch>()
  for direction in Direction.all {
    // Once a count is refused, so is every larger one.
    for count in 1..=branch.game.water {
      var game = branch.game
      _ = game.play(:dig(direction, count)) catch _ { break }
      if not is_worth_digging(branch.game, game) { continue }
      branches.push(branch.then(:move(:dig(direction, count)), game))
    }
  }

  branches
}

// There's nearly always somewhere to dig, and aimless digs would crowd better games out of the
// beam.
fn is_worth_digging(before: Game, after: Game) -> Bool {
  if before.at.is_below { return not after.dune.is_vault_blocked() }
  Thing.all.any(thing => match before.progress(thing) {
    :wedged =>
      is_on_the_way(before, thing) or (not can_sound(before, thing) and can_sound(after, thing))
    :heard => is_on_the_way(before, thing)
    :found => false
  })
}

// Whether you're on the stairs to a thing, or on its plot, or next door, where its sand has to go.
fn is_on_the_way(game: Game, thing: Thing) -> Bool {
  spot = game.village.hiding_place(thing)
  if spot.is_below {
    game.village.tunnel.has_stairs(game.at.plot)
  } else {
    grid.distance(game.at.plot, spot.plot) <= 1
  }
}

fn can_sound(game: Game, thing: Thing) -> Bool {
  for plot in 0..plot_count {
    for direction in Direction.all {
      slide = game.dune.preview(plot, direction) catch _ { continue }
      if slide.length == thing.length { return true }
    }
  }

  false
}

// Of games that differ only in their water or their viper, this keeps the best.
fn most_promising(groups: [List<Branch>], digging: Digging, width: Int) -> List<Branch> {
  // Branches are large and few are kept, so they're ranked where they lie.
  var ranked = List<read Branch>()
  for branches in groups {
    for branch in branches { ranked.push(branch) }
  }

  ranked.sort_by_int(branch => -promise(branch.game, digging))
  var kept = List<Branch>(), seen = Set<(Spot, [Progress; thing_count], Dune)>()
  for branch in ranked {
    if kept.size == width { break }
    if seen.add((branch.game.at, branch.game.things, branch.game.dune)) { kept.push(branch) }
  }

  kept
}

// How a thing counts toward a game's promise. `weight` multiplies its worth. If the search
// `minds_vault`, it sees that a blocked vault leaves only one yard's stairs to the thing's cellar.
table Priority | weight: Int | minds_vault: Bool {
  usual        | 1           | false
  urgent       | 3           | true
}

// A search that may dig has to fetch the shovel early.
table priority_of(thing: Thing, digging: Digging) -> Priority {
  :shovel | :with_digs => :urgent
  _       | _          => :usual
}

fn promise(game: Game, digging: Digging) -> Int {
  game.water + Thing.all.sum(thing => worth(game, thing, priority_of(thing, digging)))
}

fn worth(game: Game, thing: Thing, priority: Priority) -> Int {
  spot = game.village.hiding_place(thing)
  priority.weight * match game.progress(thing) {
    :wedged => -sand_worth * sand_in_the_way(game, spot, priority)
    :heard => heard_worth - sand_worth * sand_in_the_way(game, spot, priority)
    :found => found_worth
  }
}

// Returns the sand on a plot, or on the stairs that are the least work for reaching a cellar.
fn sand_in_the_way(game: Game, spot: Spot, priority: Priority) -> Int {
  sand = game.dune.sand
  tunnel = game.village.tunnel
  if not spot.is_below { return sand[spot.plot] }
  if priority.minds_vault and game.dune.is_vault_blocked() {
    return sand[tunnel.yard_on_side_of(spot.plot)]
  }

  min(sand[tunnel.plot_of(:well_stairs)], sand[tunnel.plot_of(:fig_stairs)])
}

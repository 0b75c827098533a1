// Longer trips, as the cheapest run of single steps.
import ./boom { Thing }
import ./game { Bearing, Game, Move, Refusal, Shift }
import ./grid { Spot, plot_count }

const bearings: [Bearing; 6] = [
  :along(:west),
  :along(:north),
  :along(:south),
  :along(:east),
  :down,
  :up,
]

// What a player asks for in one turn.
pub type Action = move(Move) | go(Spot)

data Arrival { cost: Int, from: Spot, bearing: Bearing }

// The cheapest way to each spot from where the player stands.
pub type Routes { start: Spot, arrivals: [Arrival?; 2 * plot_count] }

fn slot(spot: Spot) -> Int {
  spot.plot + if spot.is_below { plot_count } else { 0 }
}

pub fn Routes.new(game: Game) -> Routes {
  var routes = Routes { start: game.at, arrivals: [none; 2 * plot_count] }
  var waiting = Deque<(Spot, Int)>()
  waiting.push_back((game.at, 0))
  while waiting.pop_front() is some((from, cost_so_far)) {
    for bearing in bearings {
      step = game.step(from, bearing) catch _ { continue }
      cost = cost_so_far + step.cost
      if routes.cost_to(step.to) is some(best) and best <= cost { continue }
      routes.arrivals[slot(step.to)] = Arrival { cost, from, bearing }
      waiting.push_back((step.to, cost))
    }
  }

  routes
}

pub fn Routes.cost_to(self, spot: Spot) -> Int? {
  if spot == @start { 0 } else { @arrivals[slot(spot)]?.cost }
}

fn Routes.bearings_to(self, spot: Spot) -> List<Bearing> {
  var path = List<Bearing>(), at = spot
  while at != @start {
    arrival = @arrivals[slot(at)] else fail Refusal.no_route
    path.push(arrival.bearing)
    at = arrival.from
  }

  path.reversed()
}

// Walking moves no sand, shakes nothing loose and loses nothing.
spec fn has_only_walked(before: Game, after: Game) -> Bool {
  after.dune == before.dune
    and after.village == before.village
    and after.keeps_finds_of(before)
    and every thing: Thing {
      (after.progress(thing) == :wedged) == (before.progress(thing) == :wedged)
    }
}

// Returns the game as it is at the end of the trip.
pub fn Routes.travel(self, game: Game, spot: Spot) -> Game {
  claim if succeeds { has_only_walked(game, result) }

  var after = game
  for bearing in @bearings_to(spot) { _ = after.play(:walk(bearing)) }

  after
}

// Returns the game after the move, or none if it's refused. Claims can't call `play` itself.
fn played(game: Game, move: Move) -> Game? {
  var after = copy game
  _ = after.play(move) catch _ { return none }
  after
}

// Takes a whole turn, or else none of it. Returns any sand that it shifted.
pub fn perform(edit game: Game, action: Action) -> Shift? {
  claim if fails { game == old game }
  claim game.dune.total_sand() == (old game).dune.total_sand()
  claim game.keeps_finds_of(old game)
  claim if action is :move(move) {
    if played(old game, move) is some(after) { succeeds and game == after } else { fails }
  }

  claim if succeeds and action is :go(_) { result is none and has_only_walked(old game, game) }

  match action {
    :move(move) => game.play(move)
    :go(spot) => {
      game = Routes(game).travel(game, spot)
      none
    }
  }
}

// Returns what one turn found, in the order that it came to them.
pub fn finds_between(before: Game, after: Game) -> List<Thing> {
  var finds =
    Thing.all.filter(thing => before.progress(thing) != :found and after.progress(thing) == :found)

  // A trip takes the cheapest way, so what's cheaper to reach is met sooner.
  routes = Routes(before)
  finds.sort_by_int(
    thing => routes.cost_to(before.village.hiding_place(thing)) else panic("you got there")
  )
  finds
}

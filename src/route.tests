import ./fixtures { on, ramble, random_start, staircase, under }
import ./grid { Direction }

test "a trip goes around the viper" {
  var game = staircase()
  _ = perform(edit game, :go(on("B4")))
  expect game.at == on("B4") and game.water == 56
}

test "a cellar can only be reached once some stairs are bare" {
  var game = staircase()
  expect perform(edit game, :go(under("B2"))) fails :no_route
  _ = perform(edit game, :go(on("A2")))
  _ = perform(edit game, :move(:kick(:east)))
  _ = perform(edit game, :go(under("B2")))
  expect game.at == under("B2")
  expect perform(edit game, :go(under("F4"))) fails :no_route
}

test "a trip that the water won't cover isn't begun" {
  var game = staircase()
  for _ in 0..3 {
    _ = perform(edit game, :go(on("F1")))
    _ = perform(edit game, :go(on("A1")))
  }

  _ = perform(edit game, :go(on("F1")))
  _ = perform(edit game, :go(on("F2")))

  before = game
  expect perform(edit game, :go(on("A2"))) fails :too_thirsty
  expect game == before
}

test "a trip costs what its route says, and no step would make one cheaper" (seed: Int) {
  game = random_start(seed)
  routes = Routes(game)
  for plot in 0..plot_count {
    cost = routes.cost_to(Spot { plot }) else panic("the whole surface can be reached")
    expect routes.travel(game, Spot { plot }).water == game.water - cost
    for bearing in bearings {
      step = game.step(Spot { plot }, bearing) catch _ { continue }
      expect routes.cost_to(step.to) is some(onward) and onward <= cost + step.cost
    }
  }
}

// Finds the least that a walk to each spot can cost, by trying every step until nothing improves.
fn least_costs(game: Game) -> Map<Spot, Int> {
  var costs = Map.of_pairs([(game.at, 0)])
  loop {
    known = copy costs
    for from, cost in known {
      for bearing in Direction.all.map(direction => Bearing.along(direction))
          + [Bearing.down, Bearing.up] {
        step = game.step(from, bearing) catch _ { continue }
        if costs.get(step.to) is some(best) and best <= cost + step.cost { continue }
        costs[step.to] = cost + step.cost
      }
    }

    if costs == known { return costs }
  }
}

fn check_trip(before: Game, spot: Spot, least_cost: Int?) {
  var game = copy before
  cost = least_cost else {
    expect perform(edit game, :go(spot)) fails :no_route
    return
  }

  _ = perform(edit game, :go(spot)) catch e {
    expect e == :too_thirsty and cost > before.water
    return
  }

  refill = if game.progress(:cistern) == before.progress(:cistern) { 0 } else { 30 }
  expect game.at == spot and game.water == before.water - cost + refill
}

test "at any point in a game, a trip arrives at the least cost or has a reason not to" (seed: Int) {
  games = ramble(seed)
  for i in 0..games.size by 8 {
    costs = least_costs(games[i])
    for spot in grid.spots { check_trip(games[i], spot, costs.get(spot)) }
  }
}

import random
import ./fixtures { on, staircase, under }
import ./game { Refusal }
import ./village

test "a trip goes around the viper" {
  var game = staircase()
  _ = perform(edit game, :go(on("B4")))
  expect game.at == on("B4") and game.water == 56
}

test "a cellar can only be reached once some stairs are bare" {
  var game = staircase()
  expect perform(edit game, :go(under("B2"))) fails NoRoute {}
  _ = perform(edit game, :go(on("A2")))
  _ = perform(edit game, :move(:kick(:east)))
  _ = perform(edit game, :go(under("B2")))
  expect game.at == under("B2")
  expect perform(edit game, :go(under("F4"))) fails NoRoute {}
}

test "a trip that the water won't cover isn't begun" {
  var game = staircase()
  for _ in 0..3 {
    _ = perform(edit game, :go(on("F1")))
    _ = perform(edit game, :go(on("A1")))
  }

  _ = perform(edit game, :go(on("F1")))
  _ = perform(edit game, :go(on("F2")))

  before = game
  expect perform(edit game, :go(on("A2"))) fails Refusal.too_thirsty
  expect game == before
}

test "a trip costs what its route says, and no step would make one cheaper" (seed: Int) {
  var rng = random.new(seed)
  layout = village.lay_out(edit rng)
  game = Game(layout, layout.bury(edit rng))
  routes = Routes(game)
  for plot in 0..plot_count {
    cost = routes.cost_to(Spot { plot }) else panic("the whole surface can be reached")
    expect routes.travel(game, Spot { plot }).water == game.water - cost
    for way in ways {
      step = game.step(Spot { plot }, way) catch _ { continue }
      expect routes.cost_to(step.to) is some(onward) and onward <= cost + step.cost
    }
  }
}

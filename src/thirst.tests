import ./fixtures { ample_flask, staircase, turns }
import ./seeds { Puzzle }
import ./route

test "no game along a way that wins is given up, even on the least water for that way" {
  set_time_limit(120s)
  usual = Puzzle(each(0..12))
  var game = Game(usual.start.village, usual.start.dune, ample_flask(usual))
  expect may_last(game)
  for action in usual.solution {
    _ = route.perform(edit game, action)
    expect may_last(game)
  }
}

test "a flask has to cover the cistern's kick, the walk to the stairs, and the tunnel" {
  expect may_last(Game(staircase().village, staircase().dune, 5))
  expect not may_last(Game(staircase().village, staircase().dune, 4))
}

test "walking out without the cistern isn't recovering everything" {
  var game = staircase()
  for action in turns("c2,k e,go under b2,b1,k e,d1,k e,e1,k e,f1,leave") {
    _ = route.perform(edit game, action)
  }

  expect game.is_won() and not may_last(game)
}

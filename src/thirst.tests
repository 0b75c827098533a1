import ./fixtures { after, ample_flask, staircase, turns }
import ./seeds { Puzzle }

test "no game along a way that wins is given up, even on the least water for that way" {
  set_time_limit(120s)
  usual = Puzzle(each(0..12))
  start = Game(usual.start.village, usual.start.dune, ample_flask(usual))
  for count in 0..=usual.solution.size { expect may_last(after(start, usual.solution[..count])) }
}

test "a flask has to cover the cistern's kick, the walk to the stairs, and the tunnel" {
  expect may_last(Game(staircase().village, staircase().dune, 5))
  expect not may_last(Game(staircase().village, staircase().dune, 4))
}

test "walking out without the cistern isn't recovering everything" {
  game = after(staircase(), turns("c2,k e,go under b2,b1,k e,d1,k e,e1,k e,f1,leave"))
  expect game.is_won() and not may_last(game)
}

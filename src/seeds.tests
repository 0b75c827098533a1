import ./boom { Thing }
import ./fixtures { after, ample_flask, staircase, turns }

test "a seed's village gives up everything, and lets you walk out" {
  set_time_limit(120s)
  puzzle = Puzzle(each(0, 1, 6, -1, Int.max_value(), Int.min_value()))
  game = after(puzzle.start, puzzle.solution)
  expect game.has_left and game.is_at_gate()
  expect Thing.all.all(thing => game.progress(thing) == :found)
  expect game.water >= 30 and puzzle.solution.count(action => action is :move(:kick(_))) >= 7
  expect not puzzle.solution.any(action => action is :move(:dig(_, _)))
}

test "a seed is always the same village, and another seed is another" {
  set_time_limit(120s)
  expect Puzzle(6) == Puzzle(6)
  expect Puzzle(6).start != Puzzle(7).start
}

test "the replay rejects a way that stops short, skips the slides or makes an illegal move" {
  puzzle = Puzzle(6)
  way = puzzle.solution
  expect wins(puzzle.start, way)
  expect not wins(puzzle.start, way[..way.size - 1])
  expect not wins(puzzle.start, way[way.size - 2..])
  expect not wins(puzzle.start, way + [Action.move(:leave)])
}

test "the replay rejects a way that leaves a keepsake or the cistern behind" {
  cellars = "k e,c2,k e,go under b2"
  surface = "b1,k e,d1,k e,e1,k e,f1,leave"
  expect wins(staircase(), turns("{cellars},go under a3,{surface}"))
  expect not wins(staircase(), turns("{cellars},{surface}"))
  expect not wins(staircase(), turns("{cellars},go under a3,{surface.trim_prefix("b1,k e,")}"))

  // It's a win for a player, who needn't find the cistern.
  expect after(staircase(), turns("{cellars},{surface}")).is_won()
}

test "the replay rejects a way that digs" {
  way = "k e,c2,k e,go under b2,go under a3,b1,k e,d1,k e,e1,k e,f1,leave"
  dug = turns(way.replace("f1", "e2,dig e,f1"))
  expect after(staircase(), dug).is_won()
  expect wins(staircase(), turns(way)) and not wins(staircase(), dug)
}

test "a flask changes nothing but the water, and is only given if it wins" {
  set_time_limit(120s)
  usual = Puzzle(11)
  expect usual.search_flasks_up_to(60) == usual and ample_flask(usual) == 18
  expect usual.search_flasks_up_to(17) is none  // By `has_one_limit`, so is every smaller flask.
  for flask in 18..=99 {
    puzzle = usual.search_flasks_up_to(flask) else panic("village 11 can be won on {flask}")
    expect puzzle.start.water == flask and wins(puzzle.start, puzzle.solution)
    expect Game(puzzle.start.village, puzzle.start.dune) == usual.start
  }
}

// These smallest flasks come from a separate, complete search of single moves.
test "a flask that's too small for the solution is given just when another way wins on it" {
  set_time_limit(120s)
  (seed, least) = each((1, 18), (3, 11), (4, 15), (5, 13), (9, 11), (20, 10), (24, 16), (30, 13))
  usual = Puzzle(seed)
  expect ample_flask(usual) > least and usual.search_flasks_up_to(least - 1) is none
  expect usual.limit_after_refusal(least - 1) == least
  for flask in least..=ample_flask(usual) {
    puzzle = usual.search_flasks_up_to(flask) else panic("village {seed} can be won on {flask}")
    expect puzzle.start.water == flask and wins(puzzle.start, puzzle.solution)
  }
}

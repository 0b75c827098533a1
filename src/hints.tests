import ./fixtures { after, staircase, turns }

// Returns a game with the shovel, standing on the collar, where a kick or a dig would bare it.
fn on_the_collar() -> Game { after(staircase(), turns("c2,k e,go under b2,d1")) }

test "partway along a way with digs, a way without them is still preferred" {
  var hints = Hints(staircase(), [])
  hints.with_digs.remember(on_the_collar(), turns("dig e"))
  expect hints.next_turn(on_the_collar()) is some(:go(_) | :move(:kick(_)))
}

test "a position keeps its hint, whichever kind of way is seen later" {
  var hints = Hints(staircase(), [])
  hints.given[on_the_collar()] = :move(:dig(:east, 1))
  hints.without_digs.remember(on_the_collar(), turns("k e"))
  expect hints.next_turn(on_the_collar()) == :move(:dig(:east, 1))
}

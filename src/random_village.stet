// Chooses a village for a player who has given no seed.
import ./game { Flask }
import ./seeds { Puzzle }

// Any seed will do, but one that's chosen for the player should be easy to write down.
const random_seeds = 100_000

// Each takes a tenth of a second or so. After this many, one that's known to be thrifty is used.
const max_draws = 20

// Of some 30,000 villages, these need the fewest sips. Each is a seed, and its smallest flask.
const thriftiest: List<(Int, Flask)> = [
  (58077, 5),
  (63245, 5),
  (4981, 6),
  (5492, 6),
  (8054, 6),
  (11789, 6),
  (12400, 6),
  (51848, 6),
  (52731, 6),
  (57199, 6),
  (63436, 6),
  (65043, 6),
]

// Returns some seeds that the flask can win. For a tiny one, they'd take minutes to find by chance.
fn thrifty_seeds(flask: Flask) -> List<Int> {
  thriftiest.filter(((_, least)) => least <= flask).map(((seed, _)) => seed)
}

// Returns a seed and its village, which the flask can win, or none if no such village is known.
pub fn draw(flask: Flask) -> (Int, Puzzle)? {
  thrifty = thrifty_seeds(flask)
  if thrifty.is_empty() { return none }

  for _ in 0..max_draws {
    seed = Random.below(random_seeds)

    // Drawing another village is quicker than searching this one on every smaller flask.
    if Puzzle(seed).search_one_flask(flask) is some(puzzle) { return (seed, puzzle) }
  }

  seed = thrifty[Random.below(thrifty.size)]
  (seed, Puzzle(seed).search_flasks_up_to(flask) else panic("a thrifty village gives this flask"))
}

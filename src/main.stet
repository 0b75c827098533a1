// Reads the player's lines, and prints the session's answers.
import cli
import io
import terminal
import ./game { Flask, starting_water }
import ./seeds { Puzzle }
import ./session { Session }

// Explore the village that a dune swallowed. In the game, `help` lists commands.
data Options {
  seed: Int?,     // the village to visit (default: one at random)
  water: Flask?,  // the sips to start with, or 60 if it's left out
}

Options is cli.Cli { seed as "--seed N", water as "--water N" }

// Any seed will do, but one that's chosen for the player should be easy to write down.
const random_seeds = 100_000

// Each takes a tenth of a second or so. After this many, one that's known to be thrifty is used.
const max_draws = 20

fn refuse_flask(flask: Flask, reason: LogLine) -> cli.Error {
  cli.invalid("dune", "--water {flask} is too little: {reason}")
}

fn fit_village(seed: Int, flask: Flask) -> Puzzle {
  usual = Puzzle(seed)
  usual.search_flasks_up_to(flask) else fail refuse_flask(
    flask,
    "found no way to win village {seed} on it, but {usual.limit_after_refusal(flask)} is enough",
  )
}

// Returns a village that the flask can win, and its seed.
fn draw_village(flask: Flask) -> (Int, Puzzle) {
  thrifty = seeds.thrifty_seeds(flask)
  if thrifty.is_empty() {
    fail refuse_flask(flask, "no village is known that can be won on it")
  }

  for _ in 0..max_draws {
    seed = Random.below(random_seeds)

    // Drawing another village is quicker than searching this one on every smaller flask.
    if Puzzle(seed).search_one_flask(flask) is some(puzzle) { return (seed, puzzle) }
  }

  seed = thrifty[Random.below(thrifty.size)]
  (seed, fit_village(seed, flask))
}

fn play(options: Options) {
  // The game that's played has the water that was asked for, and its solution was replayed on that.
  claim before Session.new(start, solution) {
    start.is_fresh(options.water else 60) and seeds.wins(start, solution)
  }

  flask = options.water else starting_water
  (seed, puzzle) = match options.seed {
    some(chosen) => (chosen, fit_village(chosen, flask))
    none => draw_village(flask)
  }

  palette = terminal.palette(:output)
  var session = Session(puzzle.start, puzzle.solution)
  Console.print(session.welcome(seed).text(palette))

  var input = io.stdin()
  while not session.is_over() {
    Console.print("")
    line = input.read_line() else return
    Console.print(session.respond(line.utf8_lossy()).text(palette))
  }
}

fn main() -> u8 {
  options = cli.read<Options>("dune") catch e { return cli.report(e) }
  play(options) catch e {
    return match e {
      cli.Error(bad_option) => cli.report(bad_option)
      io.Error(reason) => io.report(1, "dune: {reason}")
    }
  }

  0
}

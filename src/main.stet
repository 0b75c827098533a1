// Reads the player's lines, and prints the session's answers.
import cli
import io
import terminal
import ./game { Flask, starting_water }
import ./seeds { Puzzle }
import ./session { Session }

// Explore the village that a dune swallowed. In the game, `help` lists commands.
data Options {
  seed: Int?,     // the village to visit (default: one at random)
  water: Flask?,  // the sips to start with, or 60 if it's left out
}

Options is cli.Cli { seed as "--seed N", water as "--water N" }

// Any seed will do, but one that's chosen for the player should be easy to write down.
const random_seeds = 100_000

fn refuse_flask(flask: Flask, reason: LogLine) -> cli.Error {
  cli.invalid("dune", "--water {flask} is too little: {reason}")
}

// Returns the village to play, and its seed.
fn choose(seed: Int, flask: Flask) -> (Int, Puzzle) {
  usual = Puzzle(seed)
  puzzle = usual.with_flask(flask) else fail refuse_flask(
    flask,
    "found no way to win village {seed} on it, but {usual.ample_flask()} is enough",
  )
  (seed, puzzle)
}

fn play(options: Options) {
  // The game that's played has the water that was asked for, and its solution was replayed on that.
  claim before Session.new(start, solution) {
    start.is_fresh(options.water else 60) and seeds.wins(start, solution)
  }

  (seed, puzzle) =
    choose(options.seed else Random.below(random_seeds), options.water else starting_water)
  palette = terminal.palette(:output)
  var session = Session(puzzle.start, puzzle.solution)
  Console.print(session.welcome(seed).text(palette))

  var input = io.stdin()
  while not session.is_over() {
    Console.print("")
    line = input.read_line() else return
    Console.print(session.respond(line.utf8_lossy()).text(palette))
  }
}

fn main() -> u8 {
  options = cli.read<Options>("dune") catch e { return cli.report(e) }
  play(options) catch e {
    return match e {
      cli.Error(bad_option) => cli.report(bad_option)
      io.Error(reason) => io.report(1, "dune: {reason}")
    }
  }

  0
}

// Reads the player's lines, and prints the session's answers.
import cli
import io
import terminal
import ./game { Flask, starting_water }
import ./random_village
import ./seeds { Puzzle }
import ./session { Session }

// Explore the village that a dune swallowed. In the game, `help` lists commands.
data Options {
  seed: Int?,     // the village to visit (default: one at random)
  water: Flask?,  // the sips to start with, or 60 if it's left out
}

Options is cli.Cli { seed as "--seed N", water as "--water N" }

fn refuse_flask(flask: Flask, reason: LogLine) -> cli.Error {
  cli.invalid("dune", "--water {flask} is too little: {reason}")
}

fn fit_village(seed: Int, flask: Flask) -> Puzzle {
  usual = Puzzle(seed)
  usual.search_flasks_up_to(flask) else fail refuse_flask(
    flask,
    "found no way to win village {seed} on it, but {usual.limit_after_refusal(flask)} is enough",
  )
}

fn play(options: Options) {
  // The game that's played has the water that was asked for, and its solution was replayed on that.
  claim before Session.new(start, solution) {
    start.is_fresh(options.water else 60) and seeds.wins(start, solution)
  }

  flask = options.water else starting_water
  (seed, puzzle) = match options.seed {
    some(chosen) => (chosen, fit_village(chosen, flask))
    none => random_village.draw(flask)
      else fail refuse_flask(flask, "no village is known that can be won on it")
  }

  palette = terminal.palette(:output)
  var session = Session(puzzle.start, puzzle.solution)
  Console.print(session.welcome(seed).text(palette))

  var input = io.stdin()
  while not session.is_over() {
    Console.print("")
    line = input.read_line() else return
    Console.print(session.respond(line.utf8_lossy()).text(palette))
  }
}

fn main() -> u8 {
  options = cli.read<Options>("dune") catch e { return cli.report(e) }
  play(options) catch e {
    return match e {
      cli.Error(bad_option) => cli.report(bad_option)
      io.Error(reason) => io.report(1, "dune: {reason}")
    }
  }

  0
}

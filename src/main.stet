// Reads the player's lines, and prints the session's answers.
import cli
import io
import terminal
import ./seeds { Puzzle }
import ./session { Session }

// Explore the village that a dune swallowed. In the game, `help` lists commands.
data Options {
  seed: Int?,  // the village to visit (default: one at random)
}

Options is cli.Cli { seed as "--seed N" }

// Any seed will do, but one that's chosen for the player should be easy to write down.
const random_seeds = 100_000

fn play(seed: Int) {
  // The village that's played is the one whose solution was replayed.
  claim before Session.new(start, solution) { start.is_fresh() and seeds.wins(start, solution) }

  palette = terminal.palette(:output)
  puzzle = Puzzle(seed)
  var session = Session(puzzle.start, puzzle.solution)
  Console.print(session.welcome(seed).text(palette))

  var input = io.stdin()
  while not session.is_over() {
    Console.print("")
    line = input.read_line() else return
    Console.print(session.respond(line.utf8_lossy()).text(palette))
  }
}

fn main() -> u8 {
  options = cli.read<Options>("dune") catch e { return cli.report(e) }
  play(options.seed else Random.below(random_seeds)) catch e { return io.report(1, "dune: {e}") }
  0
}

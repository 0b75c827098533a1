// These tests run the real main on a simulated machine.
import server/scenarios { CommandResult, run_command }

fn run(arguments: Str, input: [u8]) -> CommandResult {
  var result = CommandResult {}
  scenarios.run(main, autostart: false, () => { result = run_command(arguments, input) })
  result
}

test "the game ends at quit, or at the end of its input" with scenarios {
  quit = run("--seed 6", "quit\nhelp\n")
  expect quit.exit_code == 0 and quit.stdout.ends_with("The dune will keep.\n")
  ended = run("--seed 6", "")
  expect ended.exit_code == 0 and ended.stdout.starts_with("THE HOUSE UNDER THE DUNE   (village 6)")
}

test "a line that isn't text is only a mistyped command" with scenarios {
  expect run("--seed 6", [0xff, 0, '\n']).stdout.contains("That isn't a command.")
}

test "a seed has to be a number" with scenarios { expect run("--seed sand", "").exit_code == 2 }

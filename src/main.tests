// These tests run the real main on a simulated machine.
import server/scenarios { CommandResult, run_command, start_command }

fn run(arguments: Str, input: [u8]) -> CommandResult {
  var result = CommandResult {}
  scenarios.run(main, autostart: false, () => { result = run_command(arguments, input) })
  result
}

test "the game ends at quit, or at the end of its input" with scenarios {
  quit = run("--seed 6", "quit\nhelp\n")
  expect quit.exit_code == 0 and quit.stdout.ends_with("The dune will keep.\n")
  ended = run("--seed 6", "")
  expect ended.exit_code == 0 and ended.stdout.starts_with("THE HOUSE UNDER THE DUNE   (village 6)")
}

test "village 6's welcome doesn't suggest a kick that's too gentle" with scenarios {
  played = run("--seed 6", "kick east\n").stdout
  expect played.contains("That slope is too gentle.")
  expect not played.contains("`kick east`")
}

test "a line that isn't text is only a mistyped command" with scenarios {
  expect run("--seed 6", [0xff, 0, '\n']).stdout.contains("That isn't a command.")
}

test "a seed has to be a number" with scenarios { expect run("--seed sand", "").exit_code == 2 }

test "with no seed, a village is chosen at random" with scenarios {
  set_time_limit(120s)
  played = run("", "")
  expect played.exit_code == 0 and played.stdout.starts_with("THE HOUSE UNDER THE DUNE   (village ")
}

// This game was played by hand. It also notices a change to the village that a seed gives.
test "village 11 can be played to its best ending" with scenarios {
  listening = "k e,e,k e,e,k e,c3,k n,c4,p e,k e"
  digging = "e2,k s,k e,d2,k e,k e,a4,k e,go under c3,c2,k e,k e,f1,leave"
  played = run("--seed 11", "{listening},{digging},help".replace(",", "\n"))
  expect played.exit_code == 0 and played.stdout.count("You have found") == 5
  expect played.stdout.ends_with("ask him about the whale.\n\nWater 27 ▮▮▮▮▮▮   keepsakes 4 of 4\n")
  expect played.stdout.lines().all(line => line.char_count() <= 80)
}

test "the longest forecast, the longest seed and the usage all fit 80 columns" with scenarios {
  forecast = run("--seed 21", "preview B1\n").stdout
  expect forecast.ends_with("(teacups), bares B1, BREAKS A CELLAR\n    ROOF\n\n")
  for text in [forecast, run("--seed {Int.min_value()}", "").stdout, run("--help", "").stdout] {
    expect not text.is_empty() and text.lines().all(line => line.char_count() <= 80)
  }
}

test "a pipe gets no colors, and a terminal does" with scenarios {
  expect not run("--seed 6", "").stdout.contains("\u{1b}")
  scenarios.run(main, autostart: false, () => {
    game = start_command("--seed 6", has_terminal: true)
    game.type_text("quit\r")
    expect game.wait_for_exit(1m) == 0 and game.stdout().contains("\u{1b}[")
  })
}

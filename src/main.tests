// These tests run the real main on a simulated machine.
import server/scenarios { CommandResult, run_command, start_command }

fn run(arguments: Str, input: [u8]) -> CommandResult {
  var result = CommandResult {}
  scenarios.run(main, autostart: false, () => { result = run_command(arguments, input) })
  result
}

// Plays these lines, and returns the sips on each water line.
fn sips(arguments: Str, lines: Str) -> List<Int> {
  played = run(arguments, lines.replace(",", "\n"))
  expect played.exit_code == 0 and played.stderr == ""
  played.stdout.lines().filter_map(line => line.strip_prefix("Water ")?.cut(' ').0.to_int())
}

// Expects a bad option, and returns what's said about it.
fn refusal(arguments: Str) -> Text {
  refused = run(arguments, "look\n")
  expect refused.exit_code == 2 and refused.stdout == "" and refused.stderr.contains("--water")
  refused.stderr
}

// Playing a game.

test "the game ends at quit, or at the end of its input" with scenarios {
  quit = run("--seed 6", "quit\nhelp\n")
  expect quit.exit_code == 0 and quit.stdout.ends_with("The dune will keep.\n")
  ended = run("--seed 6", "")
  expect ended.exit_code == 0 and ended.stdout.starts_with("THE HOUSE UNDER THE DUNE   (village 6)")
}

test "village 6's welcome doesn't suggest a kick that's too gentle" with scenarios {
  played = run("--seed 6", "kick east\n").stdout
  expect played.contains("That slope is too gentle.")
  expect not played.contains("`kick east`")
}

test "a line that isn't text is only a mistyped command" with scenarios {
  expect run("--seed 6", [0xff, 0, '\n']).stdout.contains("That isn't a command.")
}

test "a stray `q` is only a mistyped command" with scenarios {
  lines = "kick east,go B1,q,w,undo,exit"
  expect sips("--seed 11", lines) == [60, 58, 57, 56, 57]
  expect run("--seed 11", lines.replace(",", "\n")).stdout
    .contains("\n\nThat isn't a command. `help` lists them.\n\n")
}

// This game was played by hand. It also notices a change to the village that a seed gives.
test "village 11 can be played to its best ending" with scenarios {
  listening = "k e,e,k e,e,k e,c3,k n,c4,p e,k e"
  uncovering = "e2,k s,k e,d2,k e,k e,a4,k e,go under c3,c2,k e,k e,f1,leave"
  played = run("--seed 11", "{listening},{uncovering},help".replace(",", "\n"))
  expect played.exit_code == 0 and played.stdout.count("You have found") == 5
  expect played.stdout.ends_with("ask him about the whale.\n\nWater 27 ▮▮▮▮▮▮   keepsakes 4 of 4\n")
  expect played.stdout.lines().all(line => line.char_count() <= 80)
}

// Width and color.

test "the longest forecast, the longest seed and the usage all fit 80 columns" with scenarios {
  forecast = run("--seed 21", "preview B1\n").stdout
  expect forecast.ends_with("(teacups), bares B1, BREAKS A CELLAR\n    ROOF\n\n")
  for text in [forecast, run("--seed {Int.min_value()}", "").stdout, run("--help", "").stdout] {
    expect not text.is_empty() and text.lines().all(line => line.char_count() <= 80)
  }
}

test "a pipe gets no colors, and a terminal does" with scenarios {
  expect not run("--seed 6", "").stdout.contains("\u{1b}")
  scenarios.run(main, autostart: false, () => {
    game = start_command("--seed 6", has_terminal: true)
    game.type_text("quit\r")
    expect game.wait_for_exit(1m) == 0 and game.stdout().contains("\u{1b}[")
  })
}

test "on a terminal of 16 colors, the sand and the heights are plain yellow" with scenarios {
  scenarios.run(main, autostart: false, () => {
    game = start_command("--seed 11", has_terminal: true)  // Its TERM is xterm.
    game.type_text("quit\r")
    expect game.wait_for_exit(1m) == 0
    for sand in ["20 ░░→", "Under each place", "  → east: 2 sand slides"] {
      expect game.stdout().contains("\u{1b}[0;33m{sand}")
    }
  })
}

// Reading the options.

test "a seed has to be a number" with scenarios { expect run("--seed sand", "").exit_code == 2 }

test "a flask has to be a whole number from 1 to 99" with scenarios {
  seed = each("--seed 11 ", "")
  for flask in ["0", "100", "-1"] {
    expect refusal("{seed}--water {flask}").contains("must be 1 to 99")
  }

  for flask in ["lots", "1.5"] {
    expect refusal("{seed}--water {flask}").contains("has to be an integer")
  }
}

test "the usage describes the flask" with scenarios {
  expect run("--help", "").stdout
    .contains("--water N  the sips to start with, or 60 if it's left out (1 to 99)")
}

// Playing with another flask.

const to_cistern_11 = "go A4,kick east,go C4,kick east,go under C3"

test "you start with the flask that you chose, and going back brings it back" with scenarios {
  arguments = each("--seed 11 --water 40", "--water 40 --seed 11")
  expect run(arguments, "").stdout.contains("\nWater 40 ▮▮▮▮▮▮▮▮   keepsakes 0 of 4\n")
  expect sips(arguments, "kick east,go B1,kick east,undo,restart,quit") == [40, 38, 37, 35, 37, 40]
  expect sips(arguments, "kick east,go B1,undo 2") == [40, 38, 37, 40]
}

test "a flask of 60 plays as if none was chosen" with scenarios {
  lines = "kick east\ngo under B4\nhint\nquit\n"
  expect run("--water 60 --seed 5", lines) == run("--seed 5", lines)
  expect sips("--water 60 --seed 5", lines) == [60, 58, 56]
}

test "a flask changes nothing that's printed but the water lines" with scenarios {
  lines = "{to_cistern_11},bag,hint,go B3,preview east,undo 2,restart".replace(",", "\n")
  chosen = run("--seed 11 --water {each(18, 99)}", lines).stdout
  usual = run("--seed 11", lines).stdout
  expect chosen.lines().filter(line => not line.starts_with("Water "))
    == usual.lines().filter(line => not line.starts_with("Water "))
}

test "the cistern can take you past 99" with scenarios {
  expect sips("--water 99 --seed 11", "{to_cistern_11},undo,restart,quit")
    == [99, 95, 93, 91, 89, 112, 89, 99]
}

test "a small flask refuses a trip that the usual one would cover" with scenarios {
  expect sips("--seed 11 --water 25", "go F4,go A1,go F4,kick east,restart,quit")
    == [25, 17, 6, 4, 25]
}

test "village 11 can be won on 18 sips, with none left" with scenarios {
  rest = "go B3,kick east,go E2,kick south,kick east,go D2,kick east,kick east,go C2,kick east"
  lines = "{to_cistern_11},{rest},go F1,leave"
  expect sips("--seed 11 --water 18", lines)
    == [18, 14, 12, 10, 8, 31, 25, 23, 19, 17, 15, 13, 11, 9, 7, 5, 0, 0]
  expect run("--seed 11 --water 18", lines.replace(",", "\n")).stdout
    .ends_with("ask him about the whale.\n\nWater 0    keepsakes 4 of 4\n")
}

// A village's limit.

test "a flask that can't win the village is a bad option" with scenarios {
  set_time_limit(120s)
  flask = each(1, 10)
  expect refusal("--seed 11 --water {flask}").contains(
    "--water {flask} is too little: found no way to win village 11 on it, but 18 is enough"
  )
}

test "a refusal names the smallest flask that starts" with scenarios {
  set_time_limit(120s)
  (seed, flask, limit) = each((1, 1, 18), (30, 12, 13), (902, 15, 17))
  expect refusal("--seed {seed} --water {flask}").contains(
    "--water {flask} is too little: found no way to win village {seed} on it, but {limit} is enough"
  )
}

test "every refusal in a village names one limit, and just the flasks from there start"
    with scenarios {
  set_time_limit(300s)
  village = "--seed {each(2..10)}"
  named = refusal("{village} --water 1").cut_text(", but ").1?.cut(' ').0.to_int()
  limit = named else panic("a refusal names a flask")
  expect refusal("{village} --water {limit - 1}").contains(", but {limit} is enough")
  for flask in [limit, limit + 1, limit + 2, 99] {
    expect sips("{village} --water {flask}", "") == [flask]
  }
}

test "village 307, which starts on 27 sips, can be won on 28, and starts on 30" with scenarios {
  set_time_limit(300s)
  way = "a2,k e,b2,k e,d3,k e,d4,k e,e4,k n,c4,k e,go under e3,c2,k e,c1,k e,go under c3,f3,leave"
  played = run("--seed 307 --water 28", way.replace(",", "\n"))
  expect played.stderr == "" and played.stdout.contains("\nWater 28 ▮▮▮▮▮▮   keepsakes 0 of 4\n")
  expect played.exit_code == 0 and played.stdout.ends_with("keepsakes 4 of 4\n")
  expect sips("--seed 307 --water 30", "go A2,kick east,restart,quit") == [30, 29, 27, 30]
}

// Starting without a seed.

test "with no seed, a village is chosen at random" with scenarios {
  set_time_limit(120s)
  played = run("", "")
  expect played.exit_code == 0 and played.stdout.starts_with("THE HOUSE UNDER THE DUNE   (village ")
}

test "with no seed, the village is one that the flask can win, and has a number" with scenarios {
  set_time_limit(120s)
  flask = each(5, 12, 99)
  drawn = run("--water {flask}", "hint\n")
  expect drawn.exit_code == 0 and drawn.stdout.contains("\nWater {flask} ")
  seed = drawn.stdout.cut_text("(village ").1?.cut(')').0 else panic("the welcome names it")
  expect run("--water {flask} --seed {seed}", "hint\n") == drawn
}

test "with no seed, a flask that no village is known for is a bad option" with scenarios {
  flask = each(1..=4)
  expect refusal("--water {flask}").contains("--water {flask} is too little: no village is known")
}

// The sitting itself. Kicks, digs, finds, places and hints each have a file of their own.
import ./fixtures { ramble }
import ./sittings { in_village, on_staircase, reply_below_map, unwrapped_reply, whole_reply }

// These two let the tests in other files see a session's private parts.
pub fn walls_of(session: Session) -> Walls { session.walls }

// Returns each position that a sitting has been through, from the start to where it stands.
pub fn positions_of(session: Session) -> List<Game> {
  session.turns.map(turn => turn.before) + [session.game]
}

// The welcome, the help and the page.

test "in any village, each command that the welcome suggests works" (seed: Int) {
  start = Session(ramble(seed)[0], [])
  pieces = start.welcome(seed).text().replace("\n", " ").split('`').map(piece => "{piece}")
  can_kick =
    Direction.all.any(direction => start.game.dune.can_slide(start.game.at.plot, direction))
  expect pieces.has("help") and pieces.any(piece => piece.starts_with("kick")) == can_kick
  for i in 1..pieces.size by 2 {
    var session = copy start
    reply = session.respond(pieces[i]).text()
    expect reply.contains("[YOU]") or reply == command.help
  }
}

test "help explains the shovel, and the slide that breaks the vault" {
  var session = on_staircase()
  help = unwrapped_reply(edit session, "help")
  expect help.contains("preview dig east 2") and help.contains("With the shovel you can dig")
  expect help.contains("carries what it would have if the roof had held")
}

test "at any point in a game, every answer fits 80 columns" (seed: Int) {
  var lines: List<Text> = ["", "bag", "help", "dig", "down", "up", "leave", "undo 9", "quit"]
  for direction in Direction.all {
    for verb in ["go", "kick", "preview", "dig", "preview dig"] {
      lines.push("{verb} {direction.name}")
    }
  }

  for plot in 0..grid.plot_count { lines.push("preview {grid.name_of(plot)}") }

  games = ramble(seed)
  for i in 0..games.size by 6 {
    for line in lines {
      var session = Session(games[i], [])
      expect session.respond(line).text().lines().filter(row => row.char_count() > 80) == []
    }
  }
}

// What costs nothing.

test "looking, previewing, mistyping and being refused change nothing" {
  line =
    each("", "bag", "help", "p", "p e", "p c2 w", "dig", "n", "k s", "leave", "go under a2", "b1")
  expect on_staircase("e,{line}") == on_staircase("e")
}

test "at any point in a game, a preview or a mistyped line changes nothing" (
  seed: Int,
  plot: Plot,
  direction: Direction,
) {
  place = grid.name_of(plot)
  previews = [
    "preview",
    "p {direction.name}",
    "preview {place}",
    "preview {place} {direction.name}",
    "preview dig {direction.name}",
  ]
  slips = ["kick", "kick {place}", "go {place} {direction.name}", "go under", "leave now", "undo x"]
  games = ramble(seed)
  for i in 0..games.size by 6 {
    var session = Session(games[i], [])
    _ = session.respond("kick east")
    before = session
    for line in previews[..] + slips {
      _ = session.respond(line)
      expect session == before
    }
  }
}

test "each refused turn says why" {
  (line, reason) = each(
    ("leave", "You can only leave by the gate."),
    ("north", "There's only open desert that way."),
    ("down", "No stairs lead that way from here. They're in the two yards."),
    ("go under C3", "You can't get there from here. Cellars are reached by a bare yard's stairs."),
    ("go A1", "You're already there."),
    ("kick south", "That slope is too gentle. The next plot has to be 2 or more lower."),
  )
  start = in_village(11)
  var session = copy start
  expect session.respond(line).text() == reason and session == start
}

test "a trip that's a sip too far isn't begun, and leaves nothing to undo" {
  pacing = "e,w,".repeat(18) + "e,w"
  expect on_staircase(pacing).game.water == 3
  expect whole_reply(on_staircase(pacing), "go e1").starts_with("You haven't enough water")
  expect on_staircase("{pacing},go e1") == on_staircase(pacing)
  expect on_staircase("{pacing},go d1").game.water == 0
}

// Taking turns back, and ending.

test "undo takes back a whole trip, and restart takes back everything" {
  expect on_staircase("k e,go e3,undo") == on_staircase("k e")
  expect on_staircase("k e,go e3,restart") == on_staircase()
  expect on_staircase("k e,e,k e,undo 2") == on_staircase("k e")
  expect whole_reply(on_staircase("k e"), "undo 2") == "You have only taken 1 turn."
  expect whole_reply(on_staircase(), each("undo", "restart")) == "There's nothing to take back."
}

test "undoing a kick sends the viper home, and you can still walk out with nothing" {
  var session = in_village(11, "go C4,kick east")
  expect reply_below_map(edit session, "undo 3") == "You have only taken 2 turns."
  expect reply_below_map(edit session, "undo 2")
    .ends_with("\nNo, that isn't how it went. You take back 2 turns.")
  expect reply_below_map(edit session, "go E1").ends_with("\nA horned viper watches your ankles.")
  expect reply_below_map(edit session, "go F1")
    .ends_with("\nThe truck is here, whenever you want to `leave`.")
  expect unwrapped_reply(edit session, "leave")
    .ends_with("Perhaps it was right. Water 52 ▮▮▮▮▮▮▮▮▮▮▮ keepsakes 0 of 4")
}

test "`undo 0` is a slip, like `undo -1`, and doesn't deny that there are turns" {
  expect whole_reply(on_staircase("k e"), each("undo -1", "undo 0"))
    == "That isn't a command. `help` lists them."
}

test "running dry says so, and can be undone" {
  pacing = "e,w,".repeat(19) + "e"
  expect whole_reply(on_staircase(pacing), "w").contains("Your flask is dry")
  expect whole_reply(on_staircase("{pacing},w"), "e").starts_with("You haven't enough water")
  expect on_staircase("{pacing},w,undo").game.water == 2
}

test "leaving or quitting ends the session" {
  expect whole_reply(on_staircase("f1"), "leave").contains("the map as you brought it")
  expect whole_reply(on_staircase("e,k e,f1"), "leave").contains("Some of the map makes sense now")
  expect on_staircase("f1,leave").is_over() and on_staircase("quit").is_over()
  expect not on_staircase("f1").is_over()
}

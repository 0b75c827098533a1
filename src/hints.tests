import random
import ./command
import ./fixtures { after, staircase, turns }
import ./session { Session, positions_of }
import ./sittings { in_village, stuck_23, unwrapped_reply }

// Returns the command that a hint names.
fn Session.advice(edit self) -> Text {
  hint = unwrapped_reply(edit self, "hint")
  hint.split('`').get(1) else panic("a hint names a command")
}

// Does what the hints say until the game ends, and returns what they said.
fn Session.follow_hints(edit self) -> List<Text> {
  var advised = List<Text>()
  while not @is_over() {
    expect advised.size < 100
    turn = @advice()
    _ = @respond(turn)
    advised.push(turn)
  }

  advised
}

fn Session.blunder(edit self, edit rng: random.Rng, count: Int) {
  for _ in 0..count {
    _ = @respond("{["", "k "][rng.below(2)]}{["n", "s", "e", "w"][rng.below(4)]}")
  }
}

// Plays some of the solution, and then kicks in the wrong order.
fn astray(seed: Int) -> Session {
  var session = in_village(seed), rng = random.new(seed)
  for _ in 0..seed % 4 * 3 {
    turn = session.advice()
    _ = session.respond(turn)
  }

  session.blunder(edit rng, 16)
  session
}

// Following the hints wins.

test "however you've blundered, doing what the hints say wins" {
  set_time_limit(120s)
  seed = each(0..8)
  var session = in_village(seed), rng = random.new(seed)
  session.blunder(edit rng, seed * seed * 3)
  _ = session.follow_hints()
  expect session.game.is_won()
}

test "with any flask that's given, blunders and then hints win, and restart refills just that" {
  set_time_limit(120s)
  (seed, flask) = each((3, 11), (5, 13), (11, 18), (20, 10), (24, 20), (11, 99))
  start = in_village(seed, flask: flask)
  var session = copy start, rng = random.new(seed)
  session.blunder(edit rng, each(0, 4, 40))
  var restarted = copy session
  _ = restarted.respond("restart")
  expect restarted.game == start.game and restarted.game.water == flask
  _ = session.follow_hints()
  expect session.game.is_won()
}

test "a hint reckons with the water that you really have" {
  var session = in_village(11, "south,north", flask: 18)
  expect session.advice() == "undo 1"  // The step south is on the way, and the step back isn't.
  var usual_session = in_village(11, "south,north")
  expect not usual_session.advice().starts_with("undo")
}

test "after running dry on a small flask, a restart brings back the first hint" {
  var session = in_village(11, "south,north,hint,hint,go F4,go E4", flask: 18)
  expect unwrapped_reply(edit session, "go A4").starts_with("You haven't enough water")
  for line in ["go C4", "east", "west"] { _ = session.respond(line) }
  expect unwrapped_reply(edit session, "east").contains("Your flask is dry")
  expect unwrapped_reply(edit session, "restart").ends_with("You take back 7 turns.")
  expect session.game.water == 18 and session.advice() == "go A4"
}

// A position keeps its hint.

test "after a restart, a hint doesn't repeat the steps that you wasted" {
  var session = in_village(11, "s,n,s,n,hint,restart")
  expect session.advice() == "go A4"
}

test "a step that does just what the hinted trip does needn't be undone" {
  var session = in_village(18, each("kick east,go B3", "kick east,east"))
  expect session.advice() == "kick east"
}

test "partway along a hinted trip, the hint is to finish it" {
  var session = in_village(22, each("kick east,look", "kick east,south"))
  expect session.advice() == "go C2"
}

// Takes single steps while a trip could still end in this game, and expects no hint to undo one.
fn Session.walk_toward(edit self, goal: Game) {
  for step in ["north", "south", "east", "west", "down", "up"] {
    var next = copy self
    _ = next.respond(step)
    arrival = after(next.game, [:go(goal.at)]) catch _ { continue }
    if next.game == @game or arrival != goal { continue }
    expect not next.advice().starts_with("undo")
    self = next
    return @walk_toward(goal)
  }
}

test "a position keeps its hint, however you reach it and whatever you've taken back" {
  set_time_limit(120s)
  seed = each(15..23)
  var obedient = in_village(seed), rng = random.new(seed)
  var wayward = copy obedient
  while not obedient.is_over() {
    wayward.blunder(edit rng, 3)
    _ = wayward.advice()
    while wayward.game != obedient.game { _ = wayward.respond("undo") }

    turn = obedient.advice()
    expect wayward.advice() == turn

    _ = obedient.respond(turn)
    wayward.walk_toward(obedient.game)
    if wayward.game != obedient.game { _ = wayward.respond(turn) }
  }
}

// Returns a game with the shovel, standing on the collar, where a kick or a dig would bare it.
fn on_the_collar() -> Game { after(staircase(), turns("c2,k e,go under b2,d1")) }

test "a position keeps its hint, whichever kind of way is seen later" {
  var hints = Hints(staircase(), [])
  hints.given[on_the_collar()] = :move(:dig(:east, 1))
  hints.without_digs.remember(on_the_collar(), turns("k e"))
  expect hints.settle_hint(on_the_collar()) == :move(:dig(:east, 1))
}

// A hint only digs if it has to.

test "partway along a way with digs, a way without them is still preferred" {
  var hints = Hints(staircase(), [])
  hints.with_digs.remember(on_the_collar(), turns("dig e"))
  expect hints.settle_hint(on_the_collar()) is some(:go(_) | :move(:kick(_)))
}

test "where only digging wins, hints dig, and don't send you back" {
  var session = in_village(23, stuck_23)
  expect session.follow_hints() == ["go E2", "dig north", "go F1", "leave"]
  expect session.game.is_won()
}

test "a hint only digs if no other way is seen, even if the shovel has to be fetched first" {
  set_time_limit(120s)
  var fetches = 0, declines = 0
  for seed in 0..16 {
    var session = astray(seed)
    start = session.game
    sees_plain_way = solver.solve(start, :without_digs) is not none
    sees_dug_way = solver.solve(start, :with_digs) is not none
    advised = session.follow_hints()
    digs = advised.any(turn => turn.starts_with("dig"))
    expect session.game.is_won()
    if sees_plain_way { expect not digs }
    if sees_plain_way or sees_dug_way { expect not advised.any(turn => turn.starts_with("undo")) }
    if digs and not start.has_shovel() and sees_dug_way { fetches += 1 }
    if sees_plain_way and start.has_shovel() { declines += 1 }
  }

  expect fetches > 0 and declines > 0
}

// A hint takes back as little as it can, and holds to that.

test "a hint only takes back as many turns as digging needs" {
  var session = in_village(23, stuck_23)
  _ = session.respond("go E2")
  while session.game.water > 3 {
    _ = session.respond(if session.game.at == fixtures.on("E2") { "west" } else { "east" })
  }

  undo = session.advice()
  _ = session.respond(undo)
  turns_kept = positions_of(session).size - 1
  expect undo.starts_with("undo") and turns_kept > turns(stuck_23).size
  expect session.follow_hints().any(turn => turn.starts_with("dig"))
  expect session.game.is_won() and session.game.water < 3
}

test "a hint doesn't take back a turn that its own way begins with" {
  set_time_limit(120s)
  var session = in_village(571, "go C2,go B1,k e,go D1,k e,go D3,k e,go A2,k e")
  expect session.advice() == "go C3" and session.advice() == "go C3"

  session = in_village(1884, "go E4,k e,go B4,k e", flask: 30)
  turn = session.advice()
  expect not turn.starts_with("undo") and session.advice() == turn
}

test "a hint doesn't take back more turns than its own way needs" {
  set_time_limit(120s)
  lines = "d4,k e,c4,k e,a2,k e,f4,k n,a1,k e,go under c3,a4,b1,k e,c2,k e"
  var session = in_village(1433, lines)
  expect session.advice() == "undo 2" and session.advice() == "undo 2"
}

// Asks twice. If that's to undo, expects the next hint to lead somewhere that you haven't just
// been.
fn check_hint(take session: Session) {
  advice = session.advice()
  expect session.advice() == advice
  if not advice.starts_with("undo") { return }

  visited = positions_of(session)
  _ = session.respond(advice)
  turn = session.advice()
  _ = session.respond(turn)
  expect not turn.starts_with("undo") and not visited.has(session.game)
}

// The search is likeliest to change its mind about a player who is on a way that it hasn't shown.
test "on a way of your own or off it, a hint holds, and never has you undo a turn to replay it" {
  set_time_limit(120s)
  seed = each(0..32)
  var session = Session(astray(seed).game, []), rng = random.new(seed)
  winning = solver.solve(session.game) else return
  for action in winning.actions {
    var wayward = copy session
    wayward.blunder(edit rng, 4)
    check_hint(session)
    check_hint(wayward)
    _ = session.respond(command.spell(action))
  }
}

import random
import ./boom { Thing }
import ./fixtures { ramble }
import ./grid { Spot, plot_count }
import ./sittings { in_village, on_staircase, unwrapped_reply, whole_reply }

pub fn walls_of(session: Session) -> Walls { session.walls }

// Returns each position that a sitting has been through, from the start to where it stands.
pub fn positions_of(session: Session) -> List<Game> {
  session.turns.map(turn => turn.before) + [session.game]
}

// The note of each length of slide, and the thing that answers it.
const chord: [(Str, Thing); 5] = [
  ("E, 165 Hz", :teacups),
  ("C, 131 Hz", :collar),
  ("A, 110 Hz", :shovel),
  ("F, 87 Hz", :bell),
  ("D, 73 Hz", :cistern),
]

test "a kick does what its preview said, and the thing with that note answers" {
  expect whole_reply(on_staircase(), "p e")
    .ends_with("From A1 → east: 1 sand slides 5 to F1, note D (cistern), bares A1")
  kicked = whole_reply(on_staircase(), "k e")
  expect kicked.contains("1 sand slides 5 plots, onto the gate (F1).")
  expect kicked.contains("(D, 73 Hz)")
  expect kicked.contains("The cistern moans, and its seal cracks, in the cellar under A3.")
}

// Previews a slope from afar, then goes and kicks it. What's expected is worked out from the sand.
fn check_forecast(game: Game, from: Plot, direction: Direction) {
  var session = Session(game, [])
  name = grid.name_of(from)
  forecast = unwrapped_reply(edit session, "preview {name} {direction.name}")
  _ = session.respond("go {name}")
  there = session.game
  if there.at != Spot { plot: from } or there.water < 2 { return }

  // With no plot named, it's the one that you're on.
  nearby = unwrapped_reply(edit session, "preview {direction.name}")
  slopes = unwrapped_reply(edit session, "preview")
  expect nearby == unwrapped_reply(edit session, "preview {name} {direction.name}")
  expect slopes == unwrapped_reply(edit session, "preview {name}")

  report = unwrapped_reply(edit session, "kick {direction.name}")
  sand = session.game.dune.sand
  amount = game.dune.sand[from] - sand[from]
  if amount == 0 {
    expect forecast == report and not forecast.contains("From")
    expect not slopes.contains(direction.arrow)
    return
  }

  heap = List.filled_by(plot_count, plot => sand[plot] - game.dune.sand[plot]).find(amount)
  to = heap else game.village.tunnel[2]
  length = grid.distance(from, to)
  (note, thing) = chord[length - 1]
  var expected = "From {name} {direction.arrow} {direction.name}: {amount} sand slides {length}"
  expected += " to {grid.name_of(to)}, note {note[..1]}"
  if game.progress(thing) != :found { expected += " ({thing.name})" }
  if sand[from] == 0 { expected += ", bares {name}" }
  if heap is none { expected += ", BREAKS A CELLAR ROOF" }
  expect forecast.ends_with(expected) and forecast.contains("[ -{amount} {direction.arrow} ]")
  expect slopes.contains(nearby.cut_text("From {name} ").1 else panic("a forecast names its plot"))

  expect report.contains("{amount} sand slides {length} plot")
  expect report.contains("({grid.name_of(to)}). ") and report.contains("({note})")
  expect report.contains("A roof gives way") == (heap is none)
  expect session.walls.at(from) == if sand[from] == 0 { :whole } else { :walls }
  check_tremors(report, there, session.game, thing)
}

// Expects only the thing with the slide's note to tremble, unless it had been found.
fn check_tremors(report: Str, before: Game, after: Game, answering: Thing) {
  for thing in Thing.all {
    trembles = thing == answering and before.progress(thing) != :found
    expect report.contains(story.trembling(thing)) == trembles
    expect report.contains("{story.trembling(thing)} {true_place(before, thing)}.") == trembles
    expect report.contains("(({thing.name}") == (trembles and after.progress(thing) != :found)
  }
}

fn true_place(game: Game, thing: Thing) -> Text {
  spot = game.village.hiding_place(thing)
  "{if spot.is_below { "in the cellar under" } else { "at" }} {grid.name_of(spot.plot)}"
}

test "at any point in a game, a kick does what its preview said and sounds its note" (seed: Int) {
  games = ramble(seed)
  for i in 0..games.size by 12 {
    for from in 0..plot_count {
      for direction in Direction.all { check_forecast(games[i], from, direction) }
    }
  }
}

test "all through a game, the bag and your surroundings tell the truth about each thing" (
  seed: Int,
) {
  for game in ramble(seed) {
    var session = Session(game, [])
    bag = unwrapped_reply(edit session, "bag")
    look = unwrapped_reply(edit session, "look")
    for i, (_, thing) in chord {
      progress = game.progress(thing)
      title = story.title_of(thing)
      expect bag.contains("{title}, not yet heard.") == (progress == :wedged)
      expect bag.contains("{title}, {true_place(game, thing)}.") == (progress == :heard)
      expect bag.contains(story.explanation(thing)) == (progress == :found)
      expect look.contains("A slide of {i + 1} would loosen it.")
        == (progress == :wedged and game.is_within_reach(thing))
    }

    keepsakes = chord[..4].count(((_, thing)) => game.progress(thing) == :found)
    expect look.contains("Water {game.water} ") and look.contains("keepsakes {keepsakes} of 4")
  }
}

test "in any village, each command that the welcome suggests works" (seed: Int) {
  start = Session(ramble(seed)[0], [])
  pieces = start.welcome(seed).text().replace("\n", " ").split('`').map(piece => "{piece}")
  can_kick = Direction.all.any(way => start.game.dune.can_slide(start.game.at.plot, way))
  expect pieces.has("help") and pieces.any(piece => piece.starts_with("kick")) == can_kick
  for i in 1..pieces.size by 2 {
    var session = copy start
    reply = session.respond(pieces[i]).text()
    expect reply.contains("[YOU]") or reply == command.help
  }
}

test "a keepsake tells its story when it's found, and again from the bag" {
  expect whole_reply(on_staircase("e"), "k e")
    .contains("the school bell, and why there are two suns")
  expect whole_reply(on_staircase("e,k e"), "bag").contains("Miss Amal")
  expect not whole_reply(on_staircase(), "bag").contains("Miss Amal")
}

test "looking, previewing, mistyping and being refused change nothing" {
  line =
    each("", "bag", "help", "p", "p e", "p c2 w", "dig", "n", "k s", "leave", "go under a2", "b1")
  expect on_staircase("e,{line}") == on_staircase("e")
}

test "at any point in a game, a preview or a mistyped line changes nothing" (
  seed: Int,
  plot: Plot,
  direction: Direction,
) {
  place = grid.name_of(plot)
  previews = [
    "preview",
    "p {direction.name}",
    "preview {place}",
    "preview {place} {direction.name}",
    "preview dig {direction.name}",
  ]
  slips = ["kick", "kick {place}", "go {place} {direction.name}", "go under", "leave now", "undo x"]
  games = ramble(seed)
  for i in 0..games.size by 6 {
    var session = Session(games[i], [])
    _ = session.respond("kick east")
    before = session
    for line in previews[..] + slips {
      _ = session.respond(line)
      expect session == before
    }
  }
}

test "a trip that's a sip too far isn't begun, and leaves nothing to undo" {
  pacing = "e,w,".repeat(18) + "e,w"
  expect on_staircase(pacing).game.water == 3
  expect whole_reply(on_staircase(pacing), "go e1").starts_with("You haven't enough water")
  expect on_staircase("{pacing},go e1") == on_staircase(pacing)
  expect on_staircase("{pacing},go d1").game.water == 0
}

test "undo takes back a whole trip, and restart takes back everything" {
  expect on_staircase("k e,go e3,undo") == on_staircase("k e")
  expect on_staircase("k e,go e3,restart") == on_staircase()
  expect on_staircase("k e,e,k e,undo 2") == on_staircase("k e")
  expect whole_reply(on_staircase("k e"), "undo 2") == "You have only taken 1 turn."
  expect whole_reply(on_staircase(), each("undo", "restart")) == "There's nothing to take back."
}

test "`undo 0` is a slip, like `undo -1`, and doesn't deny that there are turns" {
  expect whole_reply(on_staircase("k e"), each("undo -1", "undo 0"))
    == "That isn't a command. `help` lists them."
}

test "running dry says so, and can be undone" {
  pacing = "e,w,".repeat(19) + "e"
  expect whole_reply(on_staircase(pacing), "w").contains("Your flask is dry")
  expect whole_reply(on_staircase("{pacing},w"), "e").starts_with("You haven't enough water")
  expect on_staircase("{pacing},w,undo").game.water == 2
}

test "leaving or quitting ends the session" {
  expect whole_reply(on_staircase("f1"), "leave").contains("the map as you brought it")
  expect whole_reply(on_staircase("e,k e,f1"), "leave").contains("Some of the map makes sense now")
  expect on_staircase("f1,leave").is_over() and on_staircase("quit").is_over()
  expect not on_staircase("f1").is_over()
}

test "a neighbor's house keeps its name when it's buried again" {
  var session = in_village(11, "go B2,kick east,go B4")
  expect unwrapped_reply(edit session, "kick north").contains("onto the weavers' (B2).")
  expect unwrapped_reply(edit session, "go B2").contains("over the weavers' (B2).")
}

// Returns a trip to the big house or next door, or a kick in any direction.
fn turn_near_home(edit rng: random.Rng, game: Game) -> Text {
  if rng.below(4) > 0 { return "kick {Direction.all[rng.below(4)].name}" }
  room = game.village.big_house + [0, 1, 6, 7][rng.below(4)]
  "go {grid.name_of(grid.neighbor(room, Direction.all[rng.below(4)]) else room)}"
}

test "all through a game, a place is only mistaken for your house until it has been bare" (
  seed: Int,
) {
  var session = Session(ramble(seed)[0], []), rng = random.new(seed), uncovered = Set<Plot>()
  for _ in 0..120 {
    said = unwrapped_reply(edit session, turn_near_home(edit rng, session.game))
    for plot, place in session.game.village.places {
      if session.game.dune.sand[plot] == 0 { uncovered.add(plot) }
      is_mistaken = place is :aunt | :widow | :weavers and not uncovered.has(plot)
      name = if is_mistaken { "your house" } else { story.name_of(place) }
      expect said.count("{name} ({grid.name_of(plot)})") == said.count("({grid.name_of(plot)})")
    }
  }
}

test "at any point in a game, every answer fits 80 columns" (seed: Int) {
  var lines: List<Text> = ["", "bag", "help", "dig", "down", "up", "leave", "undo 9", "quit"]
  for direction in Direction.all {
    for verb in ["go", "kick", "preview", "dig", "preview dig"] {
      lines.push("{verb} {direction.name}")
    }
  }

  for plot in 0..grid.plot_count { lines.push("preview {grid.name_of(plot)}") }

  games = ramble(seed)
  for i in 0..games.size by 6 {
    for line in lines {
      var session = Session(games[i], [])
      expect session.respond(line).text().lines().filter(row => row.char_count() > 80) == []
    }
  }
}

test "a vault that has never fallen still warns of its crack" {
  expect whole_reply(on_staircase("s,k e"), "go under b3").ends_with("It wouldn't bear a slide.")
}

test "help explains the shovel, and the slide that breaks the vault" {
  var session = on_staircase()
  help = unwrapped_reply(edit session, "help")
  expect help.contains("preview dig east 2") and help.contains("With the shovel you can dig")
  expect help.contains("carries what it would have if the roof had held")
}

// Returns the things that an answer says were found, in its order.
fn finds_in(report: Str) -> List<Thing> {
  report.split_text("You have found ").filter_map(
    rest => Thing.all.first_where(thing => rest.starts_with("{story.title_of(thing)}, and "))
  )
}

test "a trip past the cistern to the shovel tells of the cistern first, though the bag doesn't" {
  var session = in_village(11, "go A4,k e,go C4,k e")
  expect finds_in(unwrapped_reply(edit session, "go under C3")) == [Thing.cistern, Thing.shovel]
  expect unwrapped_reply(edit session, "bag")
      .cut_text(story.explanation(:shovel)).1
      ?.contains(story.explanation(:cistern))
    == true
}

test "a trip through the tunnel tells of the cistern and the shovel as it meets them" {
  set_time_limit(120s)
  var session = in_village(24, "b1,k e,d1,k e,d2,k e,d3,k s,c4,k e,a4,k e")
  expect finds_in(unwrapped_reply(edit session, "go under E3")) == [Thing.cistern, Thing.shovel]
  session = in_village(5, "k e,a3,k e")
  expect finds_in(unwrapped_reply(edit session, "go under B2")) == [Thing.shovel, Thing.cistern]
}

// Expects a trip to tell each of its finds, so that stopping at any of them would have found just
// those told so far. Returns them.
fn check_finds(game: Game, spot: Spot) -> List<Thing> {
  var session = Session(game, [])
  told = finds_in(unwrapped_reply(edit session, command.spell(:go(spot))))
  expect Set.of(told) == found_between(game, session.game)
  for i, thing in told {
    there = outcome(game, :go(game.village.hiding_place(thing))) else panic("it was on the way")
    expect Set.of(told[..i + 1]) == found_between(game, there)
  }

  told
}

fn found_between(before: Game, after: Game) -> Set<Thing> {
  Set.of(Thing.all.filter(thing => after.progress(thing) != before.progress(thing)))
}

test "any trip tells its finds in the order that you come to them" {
  set_time_limit(120s)
  var orders = Set<List<Thing>>()
  for seed in 0..200 {
    for game in ramble(seed) {
      loose = Thing.all.filter(thing => game.progress(thing) == :heard)
      if loose.size < 2 { continue }
      for thing in loose {
        orders.add(check_finds(game, game.village.hiding_place(thing)))
      }
    }
  }

  expect orders.has([Thing.shovel, Thing.cistern]) and orders.has([Thing.cistern, Thing.shovel])
  expect orders.has([Thing.bell, Thing.teacups]) and orders.any(order => order.size > 2)
}

// Kicks and their previews, as a player meets them in a sitting.
import ./boom { Thing }
import ./fixtures { chord, ramble, true_place }
import ./game { Game }
import ./grid { Direction, Plot, Spot, plot_count }
import ./session { Session, walls_of }
import ./sittings { in_village, on_staircase, reply_below_map, unwrapped_reply, whole_reply }
import ./story

test "a kick does what its preview said, and the thing with that note answers" {
  expect whole_reply(on_staircase(), "p e")
    .ends_with("From A1 → east: 1 sand slides 5 to F1, note D (cistern), bares A1")
  kicked = whole_reply(on_staircase(), "k e")
  expect kicked.contains("1 sand slides 5 plots, onto the gate (F1).")
  expect kicked.contains("(D, 73 Hz)")
  expect kicked.contains("The cistern moans, and its seal cracks, in the cellar under A3.")
}

test "in village 11, any plot's slopes are listed and previewed, as they are now" {
  var session = in_village(11)
  from_a1 = "→ east: 2 sand slides 5 to F1, note D (cistern), bares A1"
  expect reply_below_map(edit session, "preview") == "  {from_a1}"
  expect reply_below_map(edit session, "preview east").ends_with("\nFrom A1 {from_a1}")
  expect reply_below_map(edit session, "preview B1 south")
    .ends_with("\nFrom B1 ↓ south: 1 sand slides 2 to B3, note C (collar), BREAKS A CELLAR ROOF")
  expect reply_below_map(edit session, "preview E2").lines() == [
    "  ↑ north: 1 sand slides 1 to E1, note E (teacups)",
    "  ↓ south: 2 sand slides 1 to E3, note E (teacups)",
    "  → east: 2 sand slides 1 to F2, note E (teacups)",
  ]
  expect reply_below_map(edit session, "preview C2") == "  Nothing will slide from C2."
  expect reply_below_map(edit session, "preview C2 east")
    == "That slope is too gentle. The next plot has to be 2 or more lower."
  expect reply_below_map(edit session, "preview A1 north")
    == "That's the edge of the village, and nothing slides that way."
  expect reply_below_map(edit session, "kick east") == """
    Water 58 ▮▮▮▮▮▮▮▮▮▮▮▮   keepsakes 0 of 4
    You kick, and 2 sand slides 5 plots, onto the gate (F1).
        B O O O O O O M M M M M    (D, 73 Hz)
    The date palms. One has kept a green leaf up in the air all this time.
    The cistern moans, and its seal cracks, in the cellar under B4.
    You are in the date palms (A1), on the bare floor.
      Nothing will slide from A1.
    """
  expect reply_below_map(edit session, "preview east") == "There's no sand there to slide."
  expect reply_below_map(edit session, "preview E2 north")
    .ends_with("\nFrom E2 ↑ north: 1 sand slides 1 to E1, note E (teacups)")
}

// Previews a slope from afar, then goes and kicks it. What's expected is worked out from the sand.
fn check_forecast(game: Game, from: Plot, direction: Direction) {
  var session = Session(game, [])
  name = grid.name_of(from)
  forecast = unwrapped_reply(edit session, "preview {name} {direction.name}")
  _ = session.respond("go {name}")
  there = session.game
  if there.at != Spot { plot: from } or there.water < 2 { return }

  // With no plot named, it's the one that you're on.
  nearby = unwrapped_reply(edit session, "preview {direction.name}")
  slopes = unwrapped_reply(edit session, "preview")
  expect nearby == unwrapped_reply(edit session, "preview {name} {direction.name}")
  expect slopes == unwrapped_reply(edit session, "preview {name}")

  report = unwrapped_reply(edit session, "kick {direction.name}")
  sand = session.game.dune.sand
  amount = game.dune.sand[from] - sand[from]
  if amount == 0 {
    expect forecast == report and not forecast.contains("From")
    expect not slopes.contains(direction.arrow)
    return
  }

  heap = List.filled_by(plot_count, plot => sand[plot] - game.dune.sand[plot]).find(amount)
  to = heap else game.village.tunnel.plot_of(:vault)
  length = grid.distance(from, to)
  (note, thing) = chord[length - 1]
  var expected = "From {name} {direction.arrow} {direction.name}: {amount} sand slides {length}"
  expected += " to {grid.name_of(to)}, note {note[..1]}"
  if game.progress(thing) != :found { expected += " ({thing.name})" }
  if sand[from] == 0 { expected += ", bares {name}" }
  if heap is none { expected += ", BREAKS A CELLAR ROOF" }
  expect forecast.ends_with(expected) and forecast.contains("[ -{amount} {direction.arrow} ]")
  expect slopes.contains(nearby.cut_text("From {name} ").1 else panic("a forecast names its plot"))

  expect report.contains("{amount} sand slides {length} plot")
  expect report.contains("({grid.name_of(to)}). ") and report.contains("({note})")
  expect report.contains("A roof gives way") == (heap is none)
  expect walls_of(session).at(from) == if sand[from] == 0 { :whole } else { :walls }
  check_tremors(report, there, session.game, thing)
}

// Expects only the thing with the slide's note to tremble, unless it had been found.
fn check_tremors(report: Str, before: Game, after: Game, answering: Thing) {
  for thing in Thing.all {
    trembles = thing == answering and before.progress(thing) != :found
    expect report.contains(story.trembling(thing)) == trembles
    expect report.contains("{story.trembling(thing)} {true_place(before, thing)}.") == trembles
    expect report.contains("(({thing.name}") == (trembles and after.progress(thing) != :found)
  }
}

test "at any point in a game, a kick does what its preview said and sounds its note" (seed: Int) {
  games = ramble(seed)
  for i in 0..games.size by 12 {
    for from in 0..plot_count {
      for direction in Direction.all { check_forecast(games[i], from, direction) }
    }
  }
}

// What a sitting tells of the buried things, in the bag and as they're found.
import ./boom { Thing }
import ./command
import ./fixtures { after, chord, ramble, true_place }
import ./game { Game }
import ./grid { Spot }
import ./session { Session }
import ./sittings { in_village, on_staircase, reply_below_map, unwrapped_reply, whole_reply }
import ./story

test "a keepsake tells its story when it's found, and again from the bag" {
  expect whole_reply(on_staircase("e"), "k e")
    .contains("the school bell, and why there are two suns")
  expect whole_reply(on_staircase("e,k e"), "bag").contains("Miss Amal")
  expect not whole_reply(on_staircase(), "bag").contains("Miss Amal")
}

test "the bag follows the bell from unheard to found, and you can leave with just that" {
  var session = in_village(11)
  expect reply_below_map(edit session, "bag").count(", not yet heard.") == 5
  session = in_village(11, "kick east,go B1,kick east")
  expect reply_below_map(edit session, "bag") == """
    Slide of 1, note E: the teacups, not yet heard.
    Slide of 2, note C: the goat's collar, not yet heard.
    Slide of 3, note A: Papa's shovel, not yet heard.
    Slide of 4, note F: the school bell, at E2.
    Slide of 5, note D: the cistern, in the cellar under B4.
    """
  for line in ["go E2", "kick south"] { _ = session.respond(line) }
  expect unwrapped_reply(edit session, "kick east")
    .contains("allowed to. Teacups chatter at C2. You have found the school bell, and why")
  expect reply_below_map(edit session, "bag")
    .contains("Slide of 4, note F: the school bell, and why there are two suns.\nThe school bell,")
  _ = session.respond("go F1")
  expect unwrapped_reply(edit session, "leave")
    .ends_with("whenever the dune moves. Water 44 ▮▮▮▮▮▮▮▮▮ keepsakes 1 of 4")
}

test "all through a game, the bag and your surroundings tell the truth about each thing" (
  seed: Int,
) {
  for game in ramble(seed) {
    var session = Session(game, [])
    bag = unwrapped_reply(edit session, "bag")
    look = unwrapped_reply(edit session, "look")
    for i, (_, thing) in chord {
      progress = game.progress(thing)
      title = story.title_of(thing)
      expect bag.contains("{title}, not yet heard.") == (progress == :wedged)
      expect bag.contains("{title}, {true_place(game, thing)}.") == (progress == :heard)
      expect bag.contains(story.explanation(thing)) == (progress == :found)
      expect look.contains("A slide of {i + 1} would loosen it.")
        == (progress == :wedged and game.is_within_reach(thing))
    }

    keepsakes = chord[..4].count(((_, thing)) => game.progress(thing) == :found)
    expect look.contains("Water {game.water} ") and look.contains("keepsakes {keepsakes} of 4")
  }
}

// Returns the things that an answer says were found, in its order.
fn finds_in(report: Str) -> List<Thing> {
  report.split_text("You have found ").filter_map(
    rest => Thing.all.first_where(thing => rest.starts_with("{story.title_of(thing)}, and "))
  )
}

test "a trip past the cistern to the shovel tells of the cistern first, though the bag doesn't" {
  var session = in_village(11, "go A4,k e,go C4,k e")
  expect finds_in(unwrapped_reply(edit session, "go under C3")) == [Thing.cistern, Thing.shovel]
  expect unwrapped_reply(edit session, "bag")
      .cut_text(story.explanation(:shovel)).1
      ?.contains(story.explanation(:cistern))
    == true
}

test "a trip through the tunnel tells of the cistern and the shovel as it meets them" {
  set_time_limit(120s)
  var session = in_village(24, "b1,k e,d1,k e,d2,k e,d3,k s,c4,k e,a4,k e")
  expect finds_in(unwrapped_reply(edit session, "go under E3")) == [Thing.cistern, Thing.shovel]
  session = in_village(5, "k e,a3,k e")
  expect finds_in(unwrapped_reply(edit session, "go under B2")) == [Thing.shovel, Thing.cistern]
}

// Expects a trip to tell each of its finds, so that stopping at any of them would have found just
// those told so far. Returns them.
fn check_finds(game: Game, spot: Spot) -> List<Thing> {
  var session = Session(game, [])
  told = finds_in(unwrapped_reply(edit session, command.spell(:go(spot))))
  expect Set.of(told) == found_between(game, session.game)
  for i, thing in told {
    there = after(game, [:go(game.village.hiding_place(thing))])
    expect Set.of(told[..i + 1]) == found_between(game, there)
  }

  told
}

fn found_between(before: Game, after: Game) -> Set<Thing> {
  Set.of(Thing.all.filter(thing => after.progress(thing) != before.progress(thing)))
}

test "any trip tells its finds in the order that you come to them" {
  set_time_limit(120s)
  var orders = Set<List<Thing>>()
  for seed in 0..200 {
    for game in ramble(seed) {
      loose = Thing.all.filter(thing => game.progress(thing) == :heard)
      if loose.size < 2 { continue }
      for thing in loose {
        orders.add(check_finds(game, game.village.hiding_place(thing)))
      }
    }
  }

  expect orders.has([Thing.shovel, Thing.cistern]) and orders.has([Thing.cistern, Thing.shovel])
  expect orders.has([Thing.bell, Thing.teacups]) and orders.any(order => order.size > 2)
}

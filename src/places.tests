// What a sitting calls each place, and says of it.
import random
import ./fixtures { ramble }
import ./game { Game }
import ./grid { Direction, Plot }
import ./session { Session }
import ./sittings { in_village, on_staircase, reply_below_map, unwrapped_reply, whole_reply }
import ./story

test "a neighbor's house keeps its name when it's buried again" {
  var session = in_village(11, "go B2,kick east,go B4")
  expect unwrapped_reply(edit session, "kick north").contains("onto the weavers' (B2).")
  expect unwrapped_reply(edit session, "go B2").contains("over the weavers' (B2).")
}

// Returns a trip to the big house or next door, or a kick in any direction.
fn turn_near_home(edit rng: random.Rng, game: Game) -> Text {
  if rng.below(4) > 0 { return "kick {Direction.all[rng.below(4)].name}" }
  room = game.village.big_house + [0, 1, 6, 7][rng.below(4)]
  "go {grid.name_of(grid.neighbor(room, Direction.all[rng.below(4)]) else room)}"
}

test "all through a game, a place is only mistaken for your house until it has been bare" (
  seed: Int,
) {
  var session = Session(ramble(seed)[0], []), rng = random.new(seed), uncovered = Set<Plot>()
  for _ in 0..120 {
    said = unwrapped_reply(edit session, turn_near_home(edit rng, session.game))
    for plot, place in session.game.village.places {
      if session.game.dune.sand[plot] == 0 { uncovered.add(plot) }
      is_mistaken = place is :aunt | :widow | :weavers and not uncovered.has(plot)
      name = if is_mistaken { "your house" } else { story.name_of(place) }
      expect said.count("{name} ({grid.name_of(plot)})") == said.count("({grid.name_of(plot)})")
    }
  }
}

test "a vault that has never fallen still warns of its crack" {
  expect whole_reply(on_staircase("s,k e"), "go under b3").ends_with("It wouldn't bear a slide.")
}

test "in village 5's tunnel, each cellar is described, and only stairs lead up" {
  var session = in_village(5, "kick east,go under B4")
  no_stairs = "No stairs lead that way from here. They're in the two yards."
  expect reply_below_map(edit session, "kick east") == "There's nothing to kick down here."
  expect reply_below_map(edit session, "south") == "The tunnel doesn't go that way."
  expect reply_below_map(edit session, "up") == no_stairs
  expect reply_below_map(edit session, "preview A3 east")
    .ends_with("\nFrom A3 → east: 2 sand slides 5 to F3, note D (cistern), bares A3")
  ledge = """
    Water 54 ▮▮▮▮▮▮▮▮▮▮▮   keepsakes 1 of 4
    You are on the cistern's ledge. Your breath comes back to you, much larger.
    Something is stuck fast here. A slide of 5 would loosen it.
    """
  expect reply_below_map(edit session, "go under B2") == ledge
  expect reply_below_map(edit session, "up") == no_stairs
  expect reply_below_map(edit session, "look") == ledge
}

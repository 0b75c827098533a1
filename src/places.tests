// What a sitting calls each place, and says of it.
import random
import ./fixtures { ramble }
import ./game { Game }
import ./grid { Direction, Plot }
import ./session { Session }
import ./sittings { in_village, on_staircase, unwrapped_reply, whole_reply }
import ./story

test "a neighbor's house keeps its name when it's buried again" {
  var session = in_village(11, "go B2,kick east,go B4")
  expect unwrapped_reply(edit session, "kick north").contains("onto the weavers' (B2).")
  expect unwrapped_reply(edit session, "go B2").contains("over the weavers' (B2).")
}

// Returns a trip to the big house or next door, or a kick in any direction.
fn turn_near_home(edit rng: random.Rng, game: Game) -> Text {
  if rng.below(4) > 0 { return "kick {Direction.all[rng.below(4)].name}" }
  room = game.village.big_house + [0, 1, 6, 7][rng.below(4)]
  "go {grid.name_of(grid.neighbor(room, Direction.all[rng.below(4)]) else room)}"
}

test "all through a game, a place is only mistaken for your house until it has been bare" (
  seed: Int,
) {
  var session = Session(ramble(seed)[0], []), rng = random.new(seed), uncovered = Set<Plot>()
  for _ in 0..120 {
    said = unwrapped_reply(edit session, turn_near_home(edit rng, session.game))
    for plot, place in session.game.village.places {
      if session.game.dune.sand[plot] == 0 { uncovered.add(plot) }
      is_mistaken = place is :aunt | :widow | :weavers and not uncovered.has(plot)
      name = if is_mistaken { "your house" } else { story.name_of(place) }
      expect said.count("{name} ({grid.name_of(plot)})") == said.count("({grid.name_of(plot)})")
    }
  }
}

test "a vault that has never fallen still warns of its crack" {
  expect whole_reply(on_staircase("s,k e"), "go under b3").ends_with("It wouldn't bear a slide.")
}

// Digging, as a player meets it in a sitting.
import ./boom { Thing }
import ./fixtures { plot, ramble, under }
import ./game { Game }
import ./grid { Direction, plot_count }
import ./session { Session, walls_of }
import ./sittings { in_village, reply_below_map, stuck_23, unwrapped_reply }
import ./story

// In village 5, these turns fetch the shovel from under B4.
const shovel_5 = "kick east,go under B4"

// In village 14, these break the vault under B2, and fetch the shovel from the cellar east of it.
const shovel_14 = "kick east,go C3,kick east,go under C2"

test "without the shovel there's no digging, and finding it says what it's for" {
  var session = in_village(5)
  expect reply_below_map(edit session, "dig east") == "You have nothing to dig with."
  expect reply_below_map(edit session, "preview dig east") == "You have nothing to dig with."
  for line in ["dig", "dig east 0", "dig up"] {
    expect reply_below_map(edit session, line) == "That isn't a command. `help` lists them."
  }

  _ = session.respond("kick east")
  expect reply_below_map(edit session, "go under B4")
    .contains("notice nothing.\nWith it you can `dig`. `help` says how.\n\nYou are in your own")
  expect not reply_below_map(edit session, "bag").contains("`dig`")
}

test "a dig that bares a plot uncovers it, and undo takes it back whole" {
  var session = in_village(5, shovel_5)
  expect reply_below_map(edit session, "dig north") == "There's no sand to dig."
  _ = session.respond("go B4")
  before = session
  expect reply_below_map(edit session, "preview dig east")
    == "Dig → east: 1 sand from B4 to C4, 2 sips"
  expect reply_below_map(edit session, "p dig e 2")
    == "Dig → east: 2 sand from B4 to C4, 4 sips, bares B4"
  expect reply_below_map(edit session, "dig e 2") == """
    Water 49 ▮▮▮▮▮▮▮▮▮▮   keepsakes 1 of 4
    You dig 2 sand onto your house (C4). The dune stays quiet.
    Your house. It is one room. You can touch both walls at once.
    You are in your house (B4), on the bare floor.
      Nothing will slide from B4.
    """
  expect walls_of(session).at(plot("B4")) == :whole
  expect reply_below_map(edit session, "dig east") == "There's no sand to dig."
  expect reply_below_map(edit session, "undo").ends_with("You take back 1 turn.")
    and session == before
}

test "a dig is refused whole, though its first shovelful could go uphill" {
  var session = in_village(5, "{shovel_5},go B4")
  expect reply_below_map(edit session, "dig south 3") == "There's only open desert that way."
  expect reply_below_map(edit session, "dig west 3") == "There's only 2 sand to dig."
  expect reply_below_map(edit session, "dig west") == "You can't throw sand that high."
  expect reply_below_map(edit session, "preview dig north 2") == "You can't throw sand that high."
  expect reply_below_map(edit session, "dig north 2") == "You can't throw sand that high."
  expect reply_below_map(edit session, "dig north") == """
    Water 51 ▮▮▮▮▮▮▮▮▮▮▮   keepsakes 1 of 4
    You dig 1 sand onto your house (B3). The dune stays quiet.
    You are on 1 sand, over your house (B4).
      Nothing will slide from B4.
    """
  expect walls_of(session).at(plot("B4")) == :walls
    and walls_of(session).at(plot("B3")) == :remembered
}

test "digging buries stairs, and bares them again" {
  var session = in_village(5, "{shovel_5},go A3")
  expect reply_below_map(edit session, "dig south")
    .contains("You dig 1 sand onto the fig yard (A4).")
  _ = session.respond("south")
  expect reply_below_map(edit session, "down")
    == "The stairs are buried. Their yard has to be bare."
  expect reply_below_map(edit session, "dig north") == """
    Water 47 ▮▮▮▮▮▮▮▮▮▮   keepsakes 1 of 4
    You dig 1 sand onto the potter's (A3). The dune stays quiet.
    The fig yard. Under the bleached tree, stairs go down into the cool.
    You are in the fig yard (A4), on the bare floor.
      Nothing will slide from A4.
    You can go `down`.
    """
  expect reply_below_map(edit session, "down").contains("You are under the fig yard")
}

test "a keepsake under sand that won't slide can be dug out" {
  var session = in_village(23, stuck_23)
  expect reply_below_map(edit session, "go E2").ends_with("Nothing will slide from E2.")
  expect reply_below_map(edit session, "dig west") == "You can't throw sand that high."
  expect reply_below_map(edit session, "preview dig north")
    == "Dig ↑ north: 1 sand from E2 to E1, 2 sips, bares E2"
  expect reply_below_map(edit session, "dig north").starts_with("""
    Water 31 ▮▮▮▮▮▮▮   keepsakes 4 of 4
    You dig 1 sand onto the beehives (E1). The dune stays quiet.
    The bakery. You put your hand in the oven, as you were never allowed to.

    You have found the goat's collar, and why the goat is blue.
    """)
  _ = session.respond("go F1")
  expect unwrapped_reply(edit session, "leave")
    .ends_with("the whale. Water 29 ▮▮▮▮▮▮ keepsakes 4 of 4")
}

test "the tunnel opens with the last of the fallen sand" {
  var session = in_village(14, shovel_14)
  walls = walls_of(session)
  expect reply_below_map(edit session, "dig south") == "There's no sand to dig."
  expect reply_below_map(edit session, "dig west 4") == "There's only 3 sand to dig."
  expect reply_below_map(edit session, "preview dig west 3")
    == "Dig ← west: 3 sand from the vault to B2, 6 sips, opens the tunnel"
  expect reply_below_map(edit session, "dig west") == """
    Water 48 ▮▮▮▮▮▮▮▮▮▮   keepsakes 1 of 4
    You haul 1 sand up through the roof.
    You are in your own cellar. Your height is chalked on a post, up to six.
    """
  expect reply_below_map(edit session, "west")
    == "The vault has caved in, and sand fills the tunnel."
  expect reply_below_map(edit session, "dig west 2") == """
    Water 44 ▮▮▮▮▮▮▮▮▮   keepsakes 1 of 4
    You haul 2 sand up through the roof. The tunnel is open.
    You are in your own cellar. Your height is chalked on a post, up to six.
    """
  expect reply_below_map(edit session, "dig west") == "There's no sand to dig."
  expect unwrapped_reply(edit session, "look").contains("│ cleared │")
  expect reply_below_map(edit session, "west")
    .ends_with("\nYou are in the vault, under a roof of packed sand.")
  expect session.game.at == under("B2") and walls_of(session) == walls
}

test "a cleared vault can be walked through, and undoing the haul blocks it again" {
  var session = in_village(14, "{shovel_14},dig west 3,west")
  expect reply_below_map(edit session, "west").contains("\nYou are on the cistern's ledge.")
  expect unwrapped_reply(edit session, "look").contains("│ cleared │")
  undone = unwrapped_reply(edit session, "undo 3")
  expect undone.contains("│░░░░░░░░░░│") and undone.contains("Water 50 ")
  expect session == in_village(14, shovel_14)
}

test "hauled sand lies above the vault, which bears the next slide" {
  var session = in_village(14, "{shovel_14},dig west 3")
  expect reply_below_map(edit session, "go B2").contains("You are on 5 sand, over your house (B2).")
  expect reply_below_map(edit session, "dig north 3")
    .contains("You dig 3 sand onto your house (B1).")
  expect reply_below_map(edit session, "go A2")
    .ends_with("1 sand slides 1 to B2, note E (teacups), bares A2")
  expect not reply_below_map(edit session, "kick east").contains("A roof gives way")
  expect session.game.dune.sand[plot("B2")] == 3 and session.game.dune.fallen_sand == 0
}

// The rules of digging, a shovelful at a time. Returns the refusal, or else moves the sand. It's a
// check on the code, so it has its own idea of which cellar is which.
fn dig_slowly(game: Game, direction: Direction, count: Int, edit sand: List<Int>) -> Text? {
  if game.progress(:shovel) != :found { return "You have nothing to dig with." }
  next = grid.neighbor(game.at.plot, direction)
  if next is none and not game.at.is_below { return "There's only open desert that way." }
  [_, cistern, vault, home, _] = game.village.tunnel.plots
  faces_vault = [cistern, home].has(game.at.plot) and next == vault
  from = if game.at.is_below { plot_count } else { game.at.plot }  // The vault's sand comes last.
  if sand[from] == 0 or (game.at.is_below and not faces_vault) { return "There's no sand to dig." }
  if sand[from] < count { return "There's only {sand[from]} sand to dig." }

  to = next else panic("the edge was refused")
  for _ in 0..count {
    if not game.at.is_below
        and game.dune.floor[to] + sand[to] >= game.dune.floor[from] + sand[from] + 2 {
      return "You can't throw sand that high."
    }

    sand[from] -= 1
    sand[to] += 1
  }

  none
}

fn all_sand(game: Game) -> List<Int> {
  game.dune.sand.map(depth => Int(depth)) + [Int(game.dune.fallen_sand)]
}

fn check_dig(game: Game, direction: Direction, count: Int) {
  start = Session(game, [])
  var session = copy start, sand = all_sand(game)
  forecast = reply_below_map(edit session, "preview dig {direction.name} {count}")
  report = unwrapped_reply(edit session, "dig {direction.name} {count}")
  if dig_slowly(game, direction, count, edit sand) is some(refusal) {
    expect forecast == refusal and report == refusal and session == start
    return
  }

  here = grid.name_of(game.at.plot)
  to = grid.name_of(grid.neighbor(game.at.plot, direction) else panic("the edge was refused"))
  (source, ending) = if game.at.is_below {
    ("the vault", if sand[plot_count] == 0 { ", opens the tunnel" } else { "" })
  } else {
    (here, if sand[game.at.plot] == 0 { ", bares {here}" } else { "" })
  }

  heading = "Dig {direction.arrow} {direction.name}"
  expect forecast == "{heading}: {count} sand from {source} to {to}, {2 * count} sips{ending}"
  if game.water < 2 * count {
    expect report.starts_with("You haven't enough water") and session == start
    return
  }

  expect all_sand(session.game) == sand and session.game.water == game.water - 2 * count
  expect report.contains("You {if game.at.is_below { "haul" } else { "dig" }} {count} sand ")
  expect report.contains("({to}). The dune stays quiet.") == not game.at.is_below
  expect report.contains("The tunnel is open.") == ending.contains("tunnel")
  expect not [" Hz)", "≈≈≈≈", "A roof gives way"].any(noise => report.contains(noise))
  expect not Thing.all.any(thing => report.contains(story.trembling(thing)))
  _ = session.respond("undo")
  expect session == start
}

test "at any point in a game, a dig does what its preview said, in silence" (seed: Int) {
  games = ramble(seed)
  for i, game in games {
    if i % 3 != 0 and not game.at.is_below { continue }
    for direction in Direction.all {
      for count in 1..=5 { check_dig(game, direction, count) }
    }
  }
}

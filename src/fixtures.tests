// Villages for the tests of several modules.
import random
import ./boom { Thing }
import ./command
import ./dune { Dune, Slide }
import ./game { Flask, Game, Move }
import ./grid { Direction, Plot, Spot, plot_count }
import ./route { Action }
import ./seeds { Puzzle }
import ./tunnel { Tunnel }
import ./village { Place, Village }

pub fn plot(name: Str) -> Plot { grid.plot_named(name) else panic("a plot's name") }

pub fn on(name: Str) -> Spot { Spot { plot: plot(name) } }
pub fn under(name: Str) -> Spot { Spot { plot: plot(name), is_below: true } }

// The note of each length of slide, and the thing that answers it.
pub const chord: [(Str, Thing); 5] = [
  ("E, 165 Hz", :teacups),
  ("C, 131 Hz", :collar),
  ("A, 110 Hz", :shovel),
  ("F, 87 Hz", :bell),
  ("D, 73 Hz", :cistern),
]

// Where a thing hides, in the words that the game should use.
pub fn true_place(game: Game, thing: Thing) -> Text {
  spot = game.village.hiding_place(thing)
  "{if spot.is_below { "in the cellar under" } else { "at" }} {grid.name_of(spot.plot)}"
}

// Reads turns as a player would type them, with commas between.
pub fn turns(lines: Str) -> List<Action> {
  lines.split(',').map(line => {
    some(:act(action)) = command.parse(line) else panic("each line is a turn")
    action
  })
}

// Returns the game after these turns, none of which may be refused.
pub fn after(take game: Game, actions: [Action]) -> Game {
  for action in actions { _ = route.perform(edit game, action) }
  game
}

// Returns the smallest flask that the puzzle's own solution wins on. Another way may need less.
pub fn ample_flask(puzzle: Puzzle) -> Flask {
  for flask in 1..=puzzle.start.water {
    start = Game(puzzle.start.village, puzzle.start.dune, flask)
    if seeds.wins(start, puzzle.solution) { return flask }
  }

  panic("the solution wins on its own flask")
}

// Every row falls steeply, under 1 of sand, so a kick to the east bares its plot and slides to
// column F. That makes A sound the cistern's note, B the bell's, and so on to the teacups' at E.
pub fn staircase() -> Game {
  var places = [Place.home; plot_count], floor: [u8; plot_count] = [0; plot_count]
  for i, place in Place.all {
    places[i] = place
    floor[i] = u8([30, 27, 24, 21, 18, 6][i % 6])
  }

  places.swap(Int(Place.home), plot("B2"))
  places.swap(Int(Place.weavers), plot("C2"))
  places.swap(Int(Place.gate), plot("F1"))
  village = Village {
    places,
    big_house: plot("B1"),
    start: plot("A1"),
    gate: plot("F1"),
    viper_den: plot("A4"),
    tunnel: Tunnel { plots: [plot("A2"), plot("A3"), plot("B3"), plot("B2"), plot("C2")] },
    hiding_places: [on("E1"), on("D1"), under("B2"), on("B1"), under("A3")],
  }

  Game(village, Dune(floor, [1; plot_count], cracked_roof: plot("B3")))
}

// Returns the game before and after each legal move of two random walks. The first is from the
// start of a random village. That seldom finds the shovel, so the second begins with it.
pub fn ramble(seed: Int) -> List<Game> {
  var rng = random.new(seed)
  start = draw_start(edit rng)
  games = walk_at_random(edit rng, start)
  digger = with_shovel(edit rng, caves_in: seed % 2 == 0)
  games + walk_at_random(edit rng, digger)
}

// Unlike a Puzzle's, this village is quick to make, and may be one that can't be won.
pub fn random_start(seed: Int) -> Game {
  var rng = random.new(seed)
  draw_start(edit rng)
}

fn draw_start(edit rng: random.Rng) -> Game {
  layout = village.lay_out(edit rng)
  Game(layout, layout.bury(edit rng))
}

fn walk_at_random(edit rng: random.Rng, take game: Game) -> List<Game> {
  var games: List<Game> = [game]
  for _ in 0..300 {
    move = if game.has_shovel() and rng.below(3) == 0 {
      Move.dig(Direction.all[rng.below(4)], rng.between(1, 3))
    } else {
      random_move(edit rng)
    }

    _ = game.play(move) catch _ { continue }
    games.push(game)
  }

  games
}

// Tries random villages until two or three kicks are enough to fetch the shovel.
fn with_shovel(edit rng: random.Rng, caves_in: Bool) -> Game {
  loop {
    var game = draw_start(edit rng)
    home = game.village.tunnel.plot_of(:home)
    fig_yard = game.village.tunnel.plot_of(:fig_stairs)
    {
      if caves_in { kick_first(edit game, slide => slide.falls_through) }
      kick_first(edit game, slide => slide.length == 3)
      kick_first(edit game, slide => slide.from == fig_yard)
      _ = route.perform(edit game, :go(Spot { plot: home, is_below: true }))
    } catch _ {
      continue
    }

    if game.has_shovel() and game.dune.has_caved_in == caves_in { return game }
  }
}

fn kick_first(edit game: Game, is_wanted: fn(Slide) -> Bool) {
  for from in 0..plot_count {
    slide = game.dune.preview(from, :east) catch _ { continue }
    if not is_wanted(slide) { continue }
    _ = route.perform(edit game, :go(Spot { plot: from }))
    _ = game.play(:kick(:east))
    return
  }
}

// Going down and kicking downhill are favored, since the cellars would seldom be reached otherwise.
fn random_move(edit rng: random.Rng) -> Move {
  direction = Direction.all[rng.below(4)]
  match rng.below(16) {
    0..=2 => :walk(:along(direction))
    3..=4 => :kick(direction)
    5..=8 => :kick(:east)
    9 => :walk(:up)
    else => :walk(:down)
  }
}

test "rambles get to marks in cellars, cave-ins, cleared vaults, finds and a dry flask" {
  games = List.filled_by(20, seed => ramble(seed)).flat_map(games => games)
  expect games.any(game => game.at.is_below and game.progress(:shovel) == :heard)
  expect games.any(game => game.at.is_below and game.progress(:teacups) == :heard)
  expect games.any(game => game.at.is_below and game.dune.has_caved_in)
  expect games.any(game => game.progress(:cistern) == :found)
  expect games.any(game => game.has_shovel() and game.dune.is_vault_blocked())
  expect games.any(
    game => game.dune.has_caved_in
      and game.at == Spot { plot: game.dune.cracked_roof, is_below: true }
  )
  expect games.any(game => game.water == 0)
}

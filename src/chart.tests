import ./fixtures { after, ramble, random_start, staircase, turns }
import ./seeds { Puzzle }
import ./village { Place }

fn picture(game: Game, seen: Walls = Walls(), occasion: Occasion = :looking) -> Text {
  var page = Page()
  draw(edit page, game, seen, occasion)
  page.text()
}

// Cuts one plot's panel out of a printed map.
fn panel(map: Str, name: Str) -> Text {
  plot = fixtures.plot(name)
  var text = ""
  for line in map.lines()[1 + plot / 6 * 5..][..5] {
    for i, char in line.char_list() {
      if 0 <= i - 2 - plot % 6 * 13 < 12 { text.push_char(char) }
    }

    text += "\n"
  }

  text
}

test "the map shows you, the viper, and each plot's height, sand and slopes" {
  map = picture(staircase())
  expect panel(map, "A1").contains("[YOU]") and map.count("[YOU]") == 1
  expect panel(map, "A4").contains("~s~e")
  expect panel(map, "E2").contains("19 ░→")
}

test "every village's map fits the page" (seed: Int) {
  map = picture(random_start(seed))
  expect map.lines().all(line => line.char_count() <= page.width)
}

test "the child in the big house has a label" {
  expect panel(picture(staircase()), "C2").upper_ascii().contains(" ME")
}

test "every stroke of crayon shows at first, unless you or the viper stand on it" (seed: Int) {
  game = random_start(seed)
  var canvas = Canvas(), page = Page()
  draw_crayon(edit canvas, game.village)
  canvas.print(edit page)
  (crayon, map) = (page.text() + "\n", picture(game))
  for plot in 0..plot_count {
    if plot == game.at.plot or plot == game.viper { continue }
    shown = panel(map, grid.name_of(plot)).lines()
    for y, row in panel(crayon, grid.name_of(plot)).lines() {
      if not row.is_blank() { expect shown[y].trim_end() == row.trim_end() }
    }
  }
}

test "real walls replace the crayon from the roof down" {
  var game = staircase(), seen = Walls()
  expect not picture(game).contains("┌")

  some(:slide(slide)) = game.play(:kick(:east)) else panic("a kick slides")
  seen.note_slide(slide, game.dune)
  map = picture(game, seen)
  expect panel(map, "A1").contains("│ ▫    ▫ │") and panel(map, "A1").contains("school")
  expect panel(map, "B1").contains("┌┴──┴┐") and not panel(map, "B1").contains("│")
  expect not panel(map, "A2").contains("┌")
}

test "nothing is left of the big house once its four plots are uncovered" {
  var dune = copy staircase().dune, seen = Walls()
  for name in ["B1", "C1", "B2", "C2"] {
    slide = dune.kick(fixtures.plot(name), :east)
    seen.note_slide(slide, dune)
  }

  between_b_and_c = picture(staircase(), seen).lines()[1..11].map(line => line.char_list()[27])
  expect between_b_and_c == List.filled(10, ' ')
}

test "where real walls have been seen, no crayon is left on them or beside them" (seed: Int) {
  game = random_start(seed)
  var dune = copy game.dune, seen = Walls(), rng = random.new(seed)
  for _ in 0..rng.below(200) {
    slide = dune.kick(rng.below(plot_count), Direction.all[rng.below(4)]) catch _ { continue }
    seen.note_slide(slide, dune)
  }

  lines = picture(game, seen).lines().map(line => "{line}{" ".repeat(80)}".char_list())
  for plot, place in game.village.places {
    if plot == game.at.plot or plot == game.viper { continue }
    var real = art.drawing(walls.drawing_of(place))[..seen.at(plot).rows].map(row => row.text)
    if seen.at(plot) == :whole { real.push(story.name_of(place).trim_prefix("the ")) }
    for y, row in real {
      with_gaps = lines[1 + plot / 6 * 5 + y][1 + plot % 6 * 13..][..14]
      expect with_gaps.map(char => "{char}").join("").trim() == row.trim()
    }
  }
}

test "every real name fits its panel" (place: Place) {
  expect story.name_of(place).trim_prefix("the ").size <= panel_width
}

test "a tremor shows where its thing is, and nothing unheard is marked" (seed: Int) {
  start = random_start(seed)
  for direction in Direction.all {
    var game = copy start
    shift = game.play(:kick(direction)) catch _ { continue }
    some(:slide(slide)) = shift else panic("a kick slides")
    map = picture(game, occasion: :booming(slide))
    for thing in Thing.all {
      mark = "(({thing.name}"
      home = panel(map, grid.name_of(game.village.hiding_place(thing).plot))
      expect home.contains(mark)
        == (thing.length == slide.length and game.progress(thing) != :found)
      expect map.count(thing.name) == home.count(mark)
    }
  }
}

test "a mark stays after the boom, and says if the thing is in a cellar" {
  var game = staircase()
  _ = game.play(:kick(:east))
  expect panel(picture(game), "A3").contains("(cistern▼)")
  expect not picture(game).contains("((cistern")
}

test "a preview draws the slide from its start to its landing" {
  game = staircase()
  slide = game.dune.preview(fixtures.plot("C3"), :east)
  map = picture(game, occasion: :previewing(:east, slide))
  expect panel(map, "C3").contains("[ -1 → ]") and panel(map, "F3").contains("[ +1 ]")
  expect panel(map, each("D3", "E3")).contains("→→→→→→") and map.count("→→→→→→") == 2
}

test "below ground the map shows the tunnel, and which stairs are open" {
  game = after(staircase(), turns("s,k e,d"))
  map = picture(game)
  expect panel(map, "A2").contains("≡ stairs") and panel(map, "A2").contains("[YOU]")
  expect panel(map, "C2").contains("░ stairs") and panel(map, "B3").contains("cracked")
  expect map.count("║") == 2 and map.count("╞═╡") == 2
  expect panel(map, "F4").is_blank()
}

test "village 24's tunnel doesn't show the teacups, which are on the ground above its vault" {
  game = after(Puzzle(24).start, turns("B1,k e,D1,k e,D2,k e,D3,k s,C4,k e,A4,k e,go under E3"))
  expect game.progress(:teacups) == :heard
    and game.village.hiding_place(:teacups) == fixtures.on("D3")
  expect panel(picture(game), "D3").lines()[1] == "│ cracked  │"
  expect not picture(game).contains("teacups")
}

test "a mark in a cellar leaves its label and its walls whole" {
  game = after(staircase(), turns("s,k e,d"))
  expect panel(picture(game), "A3").lines()[1..3] == ["│ cistern  │", "│(cistern▼)╞"]
}

// Expects a mark for you, and for each thing that's been heard and belongs on this map, and no
// other.
fn check_marks(map: Str, game: Game, is_tunnel: Bool) {
  you = if game.at.is_below and not is_tunnel { "[YOU▼]" } else { "[YOU]" }
  expect panel(map, grid.name_of(game.at.plot)).contains(you) and map.count("[YOU") == 1
  for thing in Thing.all {
    spot = game.village.hiding_place(thing)
    is_marked = game.progress(thing) == :heard and (spot.is_below or not is_tunnel)
    mark = if spot.is_below { "({thing.name}▼)" } else { "({thing.name})" }
    expect panel(map, grid.name_of(spot.plot)).contains(mark) == is_marked
    expect map.count("({thing.name}") == if is_marked { 1 } else { 0 }
  }
}

fn check_cellars(map: Str, game: Game) {
  for plot in 0..plot_count {
    rows = panel(map, grid.name_of(plot)).lines()
    i = game.village.tunnel.plots.find(plot) else {
      expect rows.all(row => row.is_blank())
      continue
    }

    stairs = if game.dune.sand[plot] == 0 { "│ ≡ stairs │" } else { "│ ░ stairs │" }
    roof = if game.dune.has_caved_in { "│ cleared  │" } else { "│ cracked  │" }
    vault = if game.dune.fallen_sand == 0 { roof } else { "│░░░░░░░░░░│" }
    expect rows[1] == [stairs, "│ cistern  │", vault, "│our cellar│", stairs][i]
    expect rows[2].char_list()[0] is '│' | '╡' and rows[2].char_list()[11] is '│' | '╞'
  }
}

test "all through a game, above ground and below, marks are where things really are" (seed: Int) {
  for game in ramble(seed) {
    map = picture(game)
    check_marks(map, game, is_tunnel: game.at.is_below)
    if game.at.is_below { check_cellars(map, game) }

    slide = game.dune.preview(fixtures.plot("A2"), :east) catch _ { continue }
    check_marks(picture(game, occasion: :previewing(:east, slide)), game, is_tunnel: false)
  }
}

test "all through a game, the surface's map has the true heights, sand, slopes and viper" (
  seed: Int,
) {
  for game in ramble(seed).filter(game => not game.at.is_below) {
    map = picture(game)
    expect panel(map, grid.name_of(game.viper)).contains("~s~e") and map.count("~s~e") == 1
    for plot in 0..plot_count {
      row = panel(map, grid.name_of(plot)).lines()[4].trim()
      depth = game.dune.sand[plot]
      expect row.words().first() == "{Int(game.dune.floor[plot]) + depth}"
      expect if depth > 4 { row.contains("░×{depth}") } else { row.count("░") == depth }
      for direction in Direction.all {
        expect row.contains(direction.arrow) == game.dune.can_slide(plot, direction)
      }
    }
  }
}

fn check_path(game: Game, direction: Direction, slide: Slide) {
  var expected = Map<Plot, Text>(), at = slide.from
  expected[at] = "[ -{slide.amount} {direction.arrow} ]"
  while at != slide.to {
    at = grid.neighbor(at, direction) else panic("a slide stays in the village")
    expected[at] = direction.arrow.repeat(6)
  }

  expected[at] = if slide.falls_through { "[ CAVE-IN ]" } else { "[ +{slide.amount} ]" }

  map = picture(game, occasion: :previewing(direction, slide))
  plain = picture(game)
  for plot in 0..plot_count {
    name = grid.name_of(plot)
    if expected.get(plot) is some(text) {
      expect panel(map, name).lines()[3].trim() == text
    } else {
      expect panel(map, name) == panel(plain, name)
    }
  }
}

test "in any direction, a preview marks the plots of its slide and no others" (seed: Int) {
  games = ramble(seed).filter(game => not game.at.is_below)
  for i in 0..games.size by 12 {
    for from in 0..plot_count {
      for direction in Direction.all {
        slide = games[i].dune.preview(from, direction) catch _ { continue }
        check_path(games[i], direction, slide)
      }
    }
  }
}

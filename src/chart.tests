import ./fixtures { staircase }
import ./game { Move }
import ./village { Place }

fn picture(game: Game, seen: Walls = Walls(), occasion: Occasion = :looking) -> Text {
  var page = Page()
  draw(edit page, game, seen, occasion)
  page.text()
}

// Cuts one plot's panel out of a printed map.
fn panel(map: Str, name: Str) -> Text {
  plot = fixtures.plot(name)
  var text = ""
  for line in map.lines()[1 + plot / 6 * 5..][..5] {
    for i, char in line.char_list() {
      if 0 <= i - 2 - plot % 6 * 13 < 12 { text.push_char(char) }
    }

    text += "\n"
  }

  text
}

fn random_game(seed: Int) -> Game {
  var rng = random.new(seed)
  layout = village.lay_out(edit rng)
  Game(layout, layout.bury(edit rng))
}

test "the map shows you, the viper, and each plot's height, sand and slopes" {
  map = picture(staircase())
  expect panel(map, "A1").contains("[YOU]") and map.count("[YOU]") == 1
  expect panel(map, "A4").contains("~s~e")
  expect panel(map, "E2").contains("19 ░→")
}

test "every village's map fits the page" (seed: Int) {
  map = picture(random_game(seed))
  expect map.lines().all(line => line.char_count() <= page.width)
}

test "real walls replace the crayon from the roof down" {
  var game = staircase(), seen = Walls()
  expect not picture(game).contains("┌")

  slide = game.play(:kick(:east)) else panic("a kick slides")
  seen.note_slide(slide, game.dune)
  map = picture(game, seen)
  expect panel(map, "A1").contains("│ ▫    ▫ │") and panel(map, "A1").contains("school")
  expect panel(map, "B1").contains("┌┴──┴┐") and not panel(map, "B1").contains("│")
  expect not panel(map, "A2").contains("┌")
}

test "every real name fits its panel" (place: Place) {
  expect story.name_of(place).trim_prefix("the ").size <= panel_width
}

test "a tremor shows where its thing is, and nothing unheard is marked" (seed: Int) {
  start = random_game(seed)
  for direction in Direction.all {
    var game = copy start
    slide = (game.play(:kick(direction)) catch _ { continue }) else panic("a kick slides")
    map = picture(game, occasion: :booming(slide))
    for thing in Thing.all {
      mark = "(({thing.name}"
      home = panel(map, grid.name_of(game.village.hiding_place(thing).plot))
      expect home.contains(mark)
        == (thing.length == slide.length and game.progress(thing) != :found)
      expect map.count(thing.name) == home.count(mark)
    }
  }
}

test "a mark stays after the boom, and says if the thing is in a cellar" {
  var game = staircase()
  _ = game.play(:kick(:east))
  expect panel(picture(game), "A3").contains("(cistern▼)")
  expect not picture(game).contains("((cistern")
}

test "a preview draws the slide from its start to its landing" {
  game = staircase()
  slide = game.dune.preview(fixtures.plot("C3"), :east)
  map = picture(game, occasion: :previewing(:east, slide))
  expect panel(map, "C3").contains("[ -1 → ]") and panel(map, "F3").contains("[ +1 ]")
  expect panel(map, each("D3", "E3")).contains("→→→→→→") and map.count("→→→→→→") == 2
}

test "below ground the map shows the tunnel, and which stairs are open" {
  var game = staircase()
  for move in [Move.walk(:along(:south)), Move.kick(:east), Move.walk(:down)] {
    _ = game.play(move)
  }

  map = picture(game)
  expect panel(map, "A2").contains("≡ stairs") and panel(map, "A2").contains("[YOU]")
  expect panel(map, "C2").contains("░ stairs") and panel(map, "B3").contains("cracked")
  expect map.count("║") == 2 and map.count("╞═╡") == 2
  expect panel(map, "F4").is_blank()
}

import ./fixtures { staircase }

fn picture(game: Game) -> Text {
  var page = Page()
  draw(edit page, game)
  page.text()
}

// Cuts one plot's panel out of a printed map.
fn panel(map: Str, name: Str) -> Text {
  plot = fixtures.plot(name)
  var text = ""
  for line in map.lines()[1 + plot / 6 * 5..][..5] {
    for i, char in line.char_list() {
      if 0 <= i - 2 - plot % 6 * 13 < 12 { text.push_char(char) }
    }

    text += "\n"
  }

  text
}

fn random_game(seed: Int) -> Game {
  var rng = random.new(seed)
  layout = village.lay_out(edit rng)
  Game(layout, layout.bury(edit rng))
}

test "the map shows you, the viper, and each plot's height, sand and slopes" {
  map = picture(staircase())
  expect panel(map, "A1").contains("[YOU]") and map.count("[YOU]") == 1
  expect panel(map, "A4").contains("~s~e")
  expect panel(map, "E2").contains("19 ░→")
}

test "every village's map fits the page" (seed: Int) {
  map = picture(random_game(seed))
  expect map.lines().all(line => line.char_count() <= page.width)
}

// Draws the map.
import random
import ./art
import ./boom { Thing }
import ./canvas { Canvas, panel_width }
import ./dune { Slide }
import ./game { Game, Shift }
import ./grid { Direction, Plot, Spot, plot_count }
import ./page { Page }
import ./story
import ./tunnel { Cellar }
import ./village { Village }
import ./walls { Walls }

// What each row of a panel is for, when something is written over its picture.
const viper_row = 0
const mark_row = 1
const player_row = 2
const label_row = 3
const depth_row = 4

const surface_legend = "Under each place: its height, ░ its sand, and arrows down its steep slopes."
const tunnel_legend = "Your lamp shows the old water tunnel. You never drew this."

// What the map is being shown for.
pub type Occasion = looking | previewing(Direction, Slide) | booming(Slide)

pub fn occasion_after(shift: Shift?) -> Occasion {
  if shift is some(:slide(slide)) { :booming(slide) } else { :looking }
}

pub fn draw(edit page: Page, game: Game, seen: Walls, occasion: Occasion = :looking) {
  // A slide is always previewed on the surface, even from a cellar.
  shows_tunnel = game.at.is_below and occasion is not :previewing(_, _)
  var canvas = Canvas()
  if shows_tunnel {
    draw_tunnel(edit canvas, game)
  } else {
    draw_surface(edit canvas, game, seen)
    if occasion is :previewing(direction, slide) { draw_path(edit canvas, direction, slide) }
    draw_tremors(edit canvas, game, occasion)
  }

  you = if game.at.is_below and not shows_tunnel { "[YOU▼]" } else { "[YOU]" }
  canvas.center(game.at.plot, player_row, you, :marker)

  canvas.print(edit page)
  page.quote(if shows_tunnel { tunnel_legend } else { surface_legend }, :sand)
}

fn draw_surface(edit canvas: Canvas, game: Game, seen: Walls) {
  draw_crayon(edit canvas, game.village)
  draw_walls(edit canvas, game.village, seen)
  for plot in 0..plot_count { canvas.stamp(plot, depth_row, survey(game, plot), :sand) }
  canvas.put(game.viper, 8, viper_row, "~s~e", :red)
}

fn draw_tunnel(edit canvas: Canvas, game: Game) {
  tunnel = game.village.tunnel
  for cellar in Cellar.all {
    plot = tunnel.plot_of(cellar)
    for y, row in art.drawing("cellar") { canvas.put(plot, 0, y, row.text, row.ink) }
    canvas.center(plot, mark_row, cellar_label(game, cellar, plot), :sand)
  }

  // A mark can share your row, since a loose thing is picked up as soon as you reach it.
  for thing in Thing.all {
    spot = game.village.hiding_place(thing)
    if spot.is_below and game.progress(thing) == :heard {
      canvas.center(spot.plot, player_row, mark_of(thing, spot), :tremor)
    }
  }

  // A passage is drawn from its western or northern end.
  for i in 1..tunnel.plots.size {
    (from, to) = (tunnel.plots[i - 1], tunnel.plots[i])
    end = min(from, to)
    if grid.row_of(from) == grid.row_of(to) {
      canvas.put(end, panel_width - 1, player_row, "╞═╡", :plain)
    } else {
      for y, piece in ["╥", "║", "╨"] { canvas.center(end, label_row + y, piece, :plain) }
    }
  }
}

fn cellar_label(game: Game, cellar: Cellar, plot: Plot) -> Str {
  match cellar {
    :well_stairs | :fig_stairs => if game.dune.is_bare(plot) { "≡ stairs" } else { "░ stairs" }
    :cistern => "cistern"
    :vault => match game.dune.vault() {
      :whole => "cracked"
      :blocked => "░░░░░░░░░░"
      :cleared => "cleared"
    }
    :home => "our cellar"
  }
}

fn mark_of(thing: Thing, spot: Spot) -> Text {
  "({thing.name}{if spot.is_below { "▼" } else { "" }})"
}

// A thing that has been heard stays marked until it's found, and shakes harder as it answers.
fn draw_tremors(edit canvas: Canvas, game: Game, occasion: Occasion) {
  for thing in Thing.all {
    if game.progress(thing) != :heard { continue }
    spot = game.village.hiding_place(thing)
    mark = mark_of(thing, spot)
    is_trembling = occasion is :booming(slide) and game.answer_to(slide) == thing
    canvas.stamp(spot.plot, mark_row, if is_trembling { "({mark})" } else { mark }, :tremor)
    if is_trembling { canvas.center(spot.plot, mark_row - 1, "≈≈≈≈", :tremor) }
  }
}

fn draw_path(edit canvas: Canvas, direction: Direction, slide: Slide) {
  for plot in 0..plot_count {
    if not slide.runs_over(plot) { continue }
    canvas.stamp(plot, label_row, " {direction.arrow.repeat(6)} ", :marker)
  }

  canvas.stamp(slide.from, label_row, "[ -{slide.amount} {direction.arrow} ]", :marker)
  landing = if slide.falls_through { "CAVE-IN" } else { "+{slide.amount}" }
  canvas.stamp(slide.to, label_row, "[ {landing} ]", :marker)
}

fn draw_crayon(edit canvas: Canvas, village: Village) {
  // A village is always scribbled in the same way.
  var hand = random.new(village.tunnel.plots.sum() * plot_count + village.big_house)
  for plot, place in village.places {
    if village.is_in_big_house(plot) and plot != village.big_house { continue }
    name = if plot == village.big_house { "big_house" } else { place.name }
    lean = hand.below(2)
    for y, row in art.drawing(name) {
      canvas.put(plot, lean, y, scribble(edit hand, row.text), row.ink)
    }
  }
}

// A six-year-old's lines wobble, and some of the letters come out small.
fn scribble(edit hand: random.Rng, text: Str) -> Text {
  var scribbled = ""
  for char in text.chars {
    scribbled.push_char(if hand.below(5) == 0 { slip(char) } else { char })
  }

  scribbled
}

table slip(char: Char) -> Char {
  '|'  => '!'
  '-'  => '~'
  '_'  => '.'
  'A'  => 'a'
  'E'  => 'e'
  'R'  => 'Я'
  'N'  => 'И'
  else => char
}

fn draw_walls(edit canvas: Canvas, village: Village, seen: Walls) {
  for plot, place in village.places {
    picture = art.drawing(walls.drawing_of(place))
    for y in 0..seen.at(plot).rows {
      canvas.erase(plot, y)
      canvas.put(plot, 0, y, picture[y].text, picture[y].ink)
    }

    if seen.at(plot) == :whole {
      canvas.stamp(plot, label_row, story.name_of(place).trim_prefix("the "), :bold)
    }
  }
}

fn survey(game: Game, plot: Plot) -> Text {
  depth = game.dune.sand[plot]
  sand = if depth <= 4 { "░".repeat(depth) } else { "░×{depth}" }
  slopes = Direction.all.filter(direction => game.dune.can_slide(plot, direction))
  "{game.dune.height(plot)} {sand}{slopes.map(direction => direction.arrow).join("")}"
}

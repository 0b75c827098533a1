// How much of the real village you've seen. Burying a place again doesn't make you forget it.
import ./dune { Dig, Dune, Slide }
import ./game { Shift }
import ./grid { Plot, plot_count }
import ./village { Place }

// The real picture replaces the remembered one from the roof down, by this many rows.
pub table Glimpse | rows: Int {
  remembered      | 0
  roof            | 1
  walls           | 2
  whole           | 3
}

pub type Walls { seen: [Glimpse; plot_count] }

pub fn Walls.new() -> Walls { Walls { seen: [:remembered; plot_count] } }

pub fn Walls.at(self, plot: Plot) -> Glimpse { @seen[plot] }

pub fn Walls.note(edit self, shift: Shift, after: Dune) {
  match shift {
    :slide(slide) => @note_slide(slide, after)
    :dig(dig) => @note_dig(dig, after)
  }
}

// A slide shows the walls where it started, and combs the roofs that it runs over.
pub fn Walls.note_slide(edit self, slide: Slide, after: Dune) {
  for plot in 0..plot_count {
    if not slide.runs_over(plot) { continue }
    @show(plot, if plot == slide.from { :walls } else { :roof }, after)
  }
}

// A dig shows the walls where it starts, as a slide does. A haul from the vault shows nothing.
fn Walls.note_dig(edit self, dig: Dig, after: Dune) {
  if not dig.from.is_below { @show(dig.from.plot, :walls, after) }
}

fn Walls.show(edit self, plot: Plot, through_sand: Glimpse, dune: Dune) {
  glimpse = if dune.is_bare(plot) { Glimpse.whole } else { through_sand }
  if glimpse.rows > @seen[plot].rows { @seen[plot] = glimpse }
}

pub table drawing_of(place: Place) -> Str {
  :home                                      => "real_home"
  :aunt or :widow or :weavers                => "real_home"
  :school or :dyer or :bakery or :smithy     => "real_house"
  :potter or :inn or :shop or :baths         => "real_house"
  :well_yard or :fig_yard                    => "real_yard"
  :gate                                      => "real_gate"
  :mill or :dovecote or :tower               => "real_tower"
  :palms or :garden                          => "real_grove"
  :camel_pen or :hives or :market or :graves => "real_ground"
}

test "a slide shows walls where it starts and roofs where it runs, and nothing is forgotten" {
  var floor: [u8; plot_count] = [0; plot_count]
  floor[0] = 2
  var dune = Dune(floor, [2; plot_count], cracked_roof: 23), walls = Walls()
  slide = dune.kick(0, :east)
  walls.note_slide(slide, dune)
  expect walls.seen[..7] == [:walls, :roof, :roof, :roof, :roof, :remembered, :remembered]

  walls.note_slide(Slide { from: 2, to: 0, length: 2, amount: 1 }, dune)
  expect walls.seen[..3] == [:walls, :roof, :walls]
}

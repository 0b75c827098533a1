// Where everything is in a village. Nothing here changes in the course of a game.
import arrays
import random
import ./boom { Thing, thing_count }
import ./dune { Dune }
import ./grid { Plot, plot_count }

pub type Place =
  | home
  | aunt
  | widow
  | weavers
  | gate
  | well_yard
  | fig_yard
  | school
  | dyer
  | bakery
  | smithy
  | potter
  | inn
  | shop
  | baths
  | mill
  | dovecote
  | tower
  | palms
  | garden
  | camel_pen
  | hives
  | market
  | graves

// The four real houses that the child drew as one.
const big_house_places: [Place; 4] = [:home, :aunt, :widow, :weavers]

pub data Village {
  places: [Place; plot_count],
  big_house: Plot,  // The north-west plot of its four.
  start: Plot,
  gate: Plot,
  hiding_places: [Plot; thing_count],
}

pub fn Village.hiding_place(self, thing: Thing) -> Plot { @hiding_places[Int(thing)] }

pub fn Village.is_in_big_house(self, plot: Plot) -> Bool { block_at(@big_house).has(plot) }

fn block_at(corner: Plot) -> [Plot; 4] {
  [corner, corner + 1, corner + grid.columns, corner + grid.columns + 1]
}

fn plot_in(edit rng: random.Rng, column: Int, last_row: Int = grid.rows - 1) -> Plot {
  grid.plot_at(column, rng.between(0, last_row)) else panic("the column is on the map")
}

// Lays out a village at random. It may be one that can't be won.
pub fn lay_out(edit rng: random.Rng) -> Village {
  start = plot_in(edit rng, 0)
  gate = plot_in(edit rng, grid.columns - 1)
  house_column = rng.between(1, grid.columns - 3)
  big_house = plot_in(edit rng, house_column, last_row: grid.rows - 2)
  var houses = block_at(big_house)
  rng.shuffle(edit houses)

  var fixed = Map<Plot, Place>()
  fixed[gate] = :gate
  for i, plot in houses { fixed[plot] = big_house_places[i] }

  // Nothing hides on the crest, where one kick would find it, or at the foot, where sand collects.
  var open = List<Plot>()
  for plot in 0..plot_count {
    if 0 < grid.column_of(plot) < grid.columns - 1 and not fixed.has(plot) { open.push(plot) }
  }

  rng.shuffle(edit open)

  hiding_places: [Plot; thing_count] = arrays.filled_by(i => match Thing.all[i] {
    :shovel => houses[0]
    :teacups => houses[1]
    :collar => open[0]
    :bell => open[1]
    :cistern => open[2]
  })

  Village { places: fill_places(edit rng, fixed), big_house, start, gate, hiding_places }
}

// Deals the remaining places to the remaining plots.
fn fill_places(edit rng: random.Rng, fixed: Map<Plot, Place>) -> [Place; plot_count] {
  var spare = Place.all.filter(place => not fixed.any((_, taken) => taken == place))
  rng.shuffle(edit spare)

  var places = [Place.home; plot_count]
  for plot in 0..plot_count {
    places[plot] = fixed.get(plot) else spare.pop() else panic("there's a place for each plot")
  }

  places
}

// Buries a hillside that falls away to the east, in uneven terraces.
pub fn bury(edit rng: random.Rng) -> Dune {
  var floor: [u8; plot_count] = [0; plot_count], sand: [Size; plot_count] = [0; plot_count]
  for plot in 0..plot_count {
    floor[plot] = u8(2 * (grid.columns - 1 - grid.column_of(plot)) + rng.between(0, 2))
    sand[plot] = rng.between(2, 4)
  }

  Dune(floor, sand)
}

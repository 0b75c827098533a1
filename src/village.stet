// Where everything is in a village. Nothing here changes in the course of a game.
import random
import ./boom { Thing, thing_count }
import ./dune { Dune }
import ./grid { Plot, Spot, plot_count }
import ./tunnel { Tunnel }

pub type Place =
  | home
  | aunt
  | widow
  | weavers
  | gate
  | well_yard
  | fig_yard
  | school
  | dyer
  | bakery
  | smithy
  | potter
  | inn
  | shop
  | baths
  | mill
  | dovecote
  | tower
  | palms
  | garden
  | camel_pen
  | hives
  | market
  | graves

pub data Village {
  places: [Place; plot_count],
  big_house: Plot,  // The north-west plot of its four.
  start: Plot,
  gate: Plot,
  viper_den: Plot,
  tunnel: Tunnel,
  hiding_places: [Spot; thing_count],
}

pub fn Village.hiding_place(self, thing: Thing) -> Spot { @hiding_places[Int(thing)] }

pub fn Village.is_in_big_house(self, plot: Plot) -> Bool { block_at(@big_house).has(plot) }

fn block_at(corner: Plot) -> [Plot; 4] {
  [corner, corner + 1, corner + grid.columns, corner + grid.columns + 1]
}

fn plot_in(edit rng: random.Rng, column: Int, last_row: Int = grid.rows - 1) -> Plot {
  grid.plot_at(column, rng.between(0, last_row)) else panic("the column is on the map")
}

// Lays out a village at random. It may be one that can't be won.
pub fn lay_out(edit rng: random.Rng) -> Village {
  start = plot_in(edit rng, 0)
  gate = plot_in(edit rng, grid.columns - 1)
  house_column = rng.between(1, grid.columns - 3)
  big_house = plot_in(edit rng, house_column, last_row: grid.rows - 2)
  tunnel = Tunnel(edit rng, block_at(big_house))
  cistern = tunnel.plot_of(:cistern)
  home = tunnel.plot_of(:home)

  var fixed = Map<Plot, Place>()
  fixed[gate] = :gate
  fixed[tunnel.plot_of(:well_stairs)] = :well_yard
  fixed[tunnel.plot_of(:fig_stairs)] = :fig_yard
  fixed[home] = :home
  var next_door = block_at(big_house).filter(plot => plot != home)
  rng.shuffle(edit next_door)
  for i, place in [Place.aunt, Place.widow, Place.weavers] { fixed[next_door[i]] = place }

  // Nothing hides on the crest, where one kick would find it, or at the foot, where sand collects.
  var open = List<Plot>()
  for plot in 0..plot_count {
    is_midway = 0 < grid.column_of(plot) < grid.columns - 1
    if is_midway and plot != cistern and not fixed.has(plot) { open.push(plot) }
  }

  rng.shuffle(edit open)

  var hiding_places = [Spot { plot: 0 }; thing_count]
  for thing in Thing.all {
    hiding_places[Int(thing)] = match thing {
      :teacups => Spot { plot: if next_door[0] == cistern { next_door[1] } else { next_door[0] } }
      :collar => Spot { plot: open[0] }
      :bell => Spot { plot: open[1] }
      :shovel => Spot { plot: home, is_below: true }
      :cistern => Spot { plot: cistern, is_below: true }
    }
  }

  Village {
    places: fill_places(edit rng, fixed),
    big_house,
    start,
    gate,
    viper_den: open[2],
    tunnel,
    hiding_places,
  }
}

// Deals the remaining places to the remaining plots.
fn fill_places(edit rng: random.Rng, fixed: Map<Plot, Place>) -> [Place; plot_count] {
  var spare = Place.all.filter(place => not fixed.any((_, taken) => taken == place))
  rng.shuffle(edit spare)

  var places = [Place.home; plot_count]
  for plot in 0..plot_count {
    places[plot] = fixed.get(plot) else spare.pop() else panic("there's a place for each plot")
  }

  places
}

// Buries a hillside that falls away to the east, in uneven terraces.
pub fn Village.bury(self, edit rng: random.Rng) -> Dune {
  // The cracked roof is the vault's, in the middle of the tunnel, and it starts whole.
  claim result.cracked_roof == @tunnel.plots[2]
    and result.fallen_sand == 0
    and not result.has_caved_in

  var floor: [u8; plot_count] = [0; plot_count], sand: [Size; plot_count] = [0; plot_count]
  for plot in 0..plot_count {
    floor[plot] = u8(3 * (grid.columns - 1 - grid.column_of(plot)) + rng.between(0, 3))
    sand[plot] = rng.between(2, 4)
  }

  Dune(floor, sand, cracked_roof: @tunnel.plot_of(:vault))
}

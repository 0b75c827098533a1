// A village that's small enough to reason about, for the tests of several modules.
import ./dune { Dune }
import ./game { Game }
import ./grid { Plot, Spot, plot_count }
import ./village { Place, Village }

pub fn plot(name: Str) -> Plot { grid.plot_named(name) else panic("a plot's name") }

pub fn on(name: Str) -> Spot { Spot { plot: plot(name) } }
pub fn under(name: Str) -> Spot { Spot { plot: plot(name), is_below: true } }

// Every row falls steeply, under 1 of sand, so a kick to the east bares its plot and slides to
// column F. That makes A sound the cistern's note, B the bell's, and so on to the teacups' at E.
pub fn staircase() -> Game {
  var places = [Place.home; plot_count], floor: [u8; plot_count] = [0; plot_count]
  for i, place in Place.all {
    places[i] = place
    floor[i] = u8([30, 27, 24, 21, 18, 6][i % 6])
  }

  places.swap(Int(Place.home), plot("B2"))
  places.swap(Int(Place.weavers), plot("C2"))
  places.swap(Int(Place.gate), plot("F1"))
  village = Village {
    places,
    big_house: plot("B1"),
    start: plot("A1"),
    gate: plot("F1"),
    viper_den: plot("A4"),
    tunnel: [plot("A2"), plot("A3"), plot("B3"), plot("B2"), plot("C2")],
    hiding_places: [on("E1"), on("D1"), under("B2"), on("B1"), under("A3")],
  }

  Game(village, Dune(floor, [1; plot_count], cracked_roof: plot("B3")))
}

// A village that's small enough to reason about, for the tests of several modules.
import arrays
import ./dune { Dune }
import ./game { Game }
import ./grid { Plot, plot_count }
import ./village { Place, Village }

pub fn plot(name: Str) -> Plot { grid.plot_named(name) else panic("a plot's name") }

// Every row falls by 3 a plot under 1 of sand, so a kick to the east bares its plot and slides to
// column F. That makes A sound the cistern's note, B the bell's, and so on to the teacups' at E.
pub fn staircase() -> Game {
  village = Village {
    places: arrays.filled_by(i => Place.all[i]),
    big_house: plot("B1"),
    start: plot("A1"),
    gate: plot("F1"),
    hiding_places: [plot("E1"), plot("D1"), plot("C1"), plot("B1"), plot("B2")],
  }

  floor: [u8; plot_count] =
    arrays.filled_by(i => u8(30 - 3 * (i % 6) - if i % 6 == 5 { 9 } else { 0 }))
  Game(village, Dune(floor, [1; plot_count]))
}

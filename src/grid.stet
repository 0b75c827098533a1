// The village's plots, which are named like a chessboard's squares, from A1 in the north-west.

pub const columns = 6
pub const rows = 4
pub const plot_count = columns * rows

pub type Plot = Int where 0 <= it < plot_count

// Somewhere to stand: on a plot, or in the cellar below it.
pub data Spot { plot: Plot, is_below: Bool = false }

// Each plot, followed by what's below it. Searches break ties in this order.
pub const spots: List<Spot> =
  List.filled_by(2 * plot_count, i => Spot { plot: i / 2, is_below: i % 2 == 1 })

pub table Direction | east_by: Int | south_by: Int | arrow: Str {
  west              | -1           | 0             | "←"
  north             | 0            | -1            | "↑"
  south             | 0            | 1             | "↓"
  east              | 1            | 0             | "→"
}

pub fn column_of(plot: Plot) -> Int { plot % columns }
pub fn row_of(plot: Plot) -> Int { plot / columns }

pub fn plot_at(column: Int, row: Int) -> Plot? {
  if 0 <= column < columns and 0 <= row < rows { row * columns + column } else { none }
}

// Whether `to` lies that many plots from `from`, in a straight line. This is the claims' own
// compass, so it mustn't use the code's.
pub spec fn is_ahead(from: Plot, direction: Direction, steps: Int, to: Plot) -> Bool {
  match direction {
    :west => to == from - steps and to / columns == from / columns
    :east => to == from + steps and to / columns == from / columns
    :north => to == from - steps * columns
    :south => to == from + steps * columns
  }
}

// Returns none at the edge of the village.
pub fn neighbor(plot: Plot, direction: Direction) -> Plot? {
  claim every other: Plot { (result == other) == is_ahead(plot, direction, 1, other) }

  plot_at(column_of(plot) + direction.east_by, row_of(plot) + direction.south_by)
}

pub fn distance(from: Plot, to: Plot) -> Int {
  (column_of(from) - column_of(to)).abs() + (row_of(from) - row_of(to)).abs()
}

pub fn column_name(column: Int) -> Text { "ABCDEF"[column..column + 1] }
pub fn name_of(plot: Plot) -> Text { "{column_name(column_of(plot))}{row_of(plot) + 1}" }

pub fn plot_named(name: Str) -> Plot? {
  [letter, digit] = name.lower_ascii().bytes else return none
  plot_at(Int(letter) - Int('a'), Int(digit) - Int('1'))
}

expect name_of(0) == "A1" and name_of(23) == "F4"
expect neighbor(5, :east) is none and neighbor(6, :west) is none and neighbor(5, :south) == 11
expect plot_named(each("", "a", "g1", "a0", "a5", "a11", "é")) is none

test "every spot is listed once" (spot: Spot) { expect spots.count(other => other == spot) == 1 }

test "a plot is found by its name, in either case" (plot: Plot) {
  expect plot_named(name_of(plot)) == plot
  expect plot_named(name_of(plot).lower_ascii()) == plot
}

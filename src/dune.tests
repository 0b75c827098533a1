// Makes a dune whose first row has these floors and depths, beside three rows of high bare rock.
fn strip(floors: [u8; 6], depths: [Size; 6], cracked_roof: Plot = 23) -> Dune {
  var floor: [u8; plot_count] = [99; plot_count], sand: [Size; plot_count] = [0; plot_count]
  for plot in 0..6 {
    floor[plot] = floors[plot]
    sand[plot] = depths[plot]
  }

  Dune(floor, sand, cracked_roof)
}

test "sand runs over level ground, and stops where the ground rises" {
  var dune = strip([8, 6, 5, 3, 6, 0], [2, 1, 2, 1, 1, 0])
  expect dune.kick(0, :east) == Slide { from: 0, to: 3, length: 3, amount: 2 }
  expect dune.sand[..6] == [0, 1, 2, 3, 1, 0]
}

test "sand pours only until the two ends are level" {
  var dune = strip([0, 0, 0, 0, 0, 0], [9, 2, 3, 0, 0, 0])
  expect dune.kick(0, :east) == Slide { from: 0, to: 1, length: 1, amount: 3 }
  expect dune.sand[..2] == [6, 5]
}

test "sand stops at the edge of the village" {
  dune = strip([0, 0, 0, 0, 0, 0], [0, 0, 0, 0, 0, 2])
  expect dune.preview(5, :west) == Slide { from: 5, to: 0, length: 5, amount: 1 }
}

test "only a steep slope with sand on it slides" {
  dune = strip([9, 0, 0, 0, 0, 0], [0, 3, 2, 0, 0, 0])
  expect dune.preview(0, :east) fails :no_sand
  expect dune.preview(1, :east) fails :too_gentle
  expect dune.preview(1, :west) fails :too_gentle
  expect dune.preview(1, :north) fails :off_the_edge
}

test "the first slide to land on the cracked roof falls through it, and the next lies on top" {
  var dune = strip([9, 6, 0, 9, 9, 9], [2, 1, 1, 0, 0, 0], cracked_roof: 2)
  expect dune.kick(0, :east).falls_through
  expect dune.sand[..3] == [0, 1, 1] and dune.fallen_sand == 2
  expect not dune.kick(1, :east).falls_through
  expect dune.sand[..3] == [0, 0, 2] and dune.fallen_sand == 2
}

test "a slide that runs over the cracked roof leaves it whole" {
  var dune = strip([9, 6, 0, 9, 9, 9], [2, 1, 1, 0, 0, 0], cracked_roof: 1)
  expect not dune.kick(0, :east).falls_through and not dune.has_caved_in
}

type Level = u8 where it <= 6

// This model works along one row, a grain at a time.
test "a kick agrees with pouring grain by grain" (floors: [Level; 6], depths: [Level; 6]) {
  var sand: [Size; 6] = [0; 6], floor: [u8; 6] = [0; 6]
  for i in 0..6 {
    sand[i] = depths[i]
    floor[i] = floors[i]
  }

  var dune = strip(floor, sand)
  from = each(0..5)
  _ = dune.kick(from, :east) catch _ {}

  if floor[from] + sand[from] >= floor[from + 1] + sand[from + 1] + 2 {
    var to = from + 1
    while to < 5 and floor[to + 1] + sand[to + 1] <= floor[to] + sand[to] { to += 1 }
    while sand[from] > 0 and floor[from] + sand[from] - 1 >= floor[to] + sand[to] + 1 {
      sand[from] -= 1
      sand[to] += 1
    }
  }

  expect dune.sand[..6] == sand[..]
}

fn top(plot: Plot) -> Spot { Spot { plot } }
fn cellar(plot: Plot) -> Spot { Spot { plot, is_below: true } }

test "a dig throws sand onto the next plot, and the cracked roof holds it" {
  var dune = strip([9, 0, 0, 0, 0, 0], [3, 1, 0, 0, 0, 0], cracked_roof: 1)
  expect dune.dig(top(0), :east, 2) == Dig { from: top(0), to: 1, amount: 2 }
  expect dune.sand[..3] == [1, 3, 0] and not dune.has_caved_in
}

test "a dig is refused for the first reason that applies" {
  dune = strip([0, 0, 9, 0, 0, 0], [0, 2, 0, 0, 0, 0])
  expect dune.preview_dig(top(0), :west, 1) fails :off_the_edge
  expect dune.preview_dig(top(0), :east, 1) fails :no_sand
  expect dune.preview_dig(top(1), :east, each(3, Int.max_value())) fails :only(2)
  expect dune.preview_dig(top(1), :east, 2) fails :too_high
  expect dune.preview_dig(cellar(1), each(Direction.all), 1) fails :no_sand
}

test "fallen sand is hauled up from either side, and the vault never caves in again" {
  var dune = strip([9, 6, 0, 0, 9, 9], [3, 0, 1, 0, 0, 0], cracked_roof: 3)
  expect dune.vault() == :whole
  expect dune.kick(0, :east).falls_through
  expect dune.preview_dig(cellar(2), :east, 4) fails :only(3)
  expect dune.preview_dig(cellar(2), :west, 1) fails :no_sand
  expect dune.dig(cellar(2), :east, 2) == Dig { from: cellar(3), to: 3, amount: 2 }
  expect dune.is_vault_blocked() and dune.vault() == :blocked
  _ = dune.dig(cellar(4), :west, 1)
  expect dune.sand[..5] == [0, 0, 1, 3, 0] and not dune.is_vault_blocked()

  _ = dune.dig(top(3), :west, 2)
  expect dune.kick(2, :east) == Slide { from: 2, to: 3, length: 1, amount: 1 }
  expect dune.sand[3] == 2 and not dune.is_vault_blocked() and dune.vault() == :cleared
}

test "a dig agrees with throwing one shovelful at a time" (floors: [Level; 2], depths: [Level; 2]) {
  before = strip([floors[0], floors[1], 0, 0, 0, 0], [depths[0], depths[1], 0, 0, 0, 0])
  count = each(1..8)
  var dune = copy before
  _ = dune.dig(top(0), :east, count) catch _ {}

  var here = Int(depths[0]), there = Int(depths[1])
  for _ in 0..count {
    if here == 0 or floors[1] + there >= floors[0] + here + 2 {
      expect dune == before
      return
    }

    here -= 1
    there += 1
  }

  expect dune.sand[0] == here and dune.sand[1] == there
}

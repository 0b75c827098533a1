// The old water tunnel, and which plot each of its cellars lies under.
import random
import ./grid { Direction, Plot, plot_count }

// The cellars, in the order that the tunnel joins them. Only its ends have stairs.
pub table Cellar | has_stairs: Bool {
  well_stairs    | true
  cistern        | false
  vault          | false
  home           | false
  fig_stairs     | true
}

pub const cellar_count = 5

// The plots are in the order of `Cellar`. Code asks for one by its name, with `plot_of`. Claims go
// by position, to stay apart from the code that they check.
pub data Tunnel { plots: [Plot; cellar_count] }

pub fn Tunnel.plot_of(self, cellar: Cellar) -> Plot { @plots[Int(cellar)] }

pub fn Tunnel.cellar_under(self, plot: Plot) -> Cellar? { Cellar.all[try @plots.find(plot)] }

// Returns the yard whose stairs lead to the cellar under this plot without passing the vault.
pub fn Tunnel.yard_on_side_of(self, plot: Plot) -> Plot {
  match @cellar_under(plot) {
    some(:well_stairs | :cistern) => @plot_of(:well_stairs)
    some(:home | :fig_stairs) => @plot_of(:fig_stairs)
    some(:vault) | none => panic("the plot is over a cellar to one side of the vault")
  }
}

spec fn Tunnel.crosses_itself(self) -> Bool {
  any i in 0..cellar_count {
    any j in 0..i { @plots[i] == @plots[j] }
  }
}

pub fn Tunnel.has_stairs(self, plot: Plot) -> Bool {
  claim if not @crosses_itself() {
    result == (plot == @plots[0] or plot == @plots[cellar_count - 1])
  }

  @cellar_under(plot)?.has_stairs else false
}

pub fn Tunnel.joins(self, from: Plot, to: Plot) -> Bool {
  claim if not @crosses_itself() {
    result == any i in 1..cellar_count {
      (@plots[i - 1], @plots[i]) == (from, to) or (@plots[i - 1], @plots[i]) == (to, from)
    }
  }

  @plots.find(from) is some(a) and @plots.find(to) is some(b) and (a - b).abs() == 1
}

// Tries random paths until one passes under the big house, with both its yards outside it.
pub fn Tunnel.new(edit rng: random.Rng, big_house: [Plot; 4]) -> Tunnel {
  loop {
    tunnel = wander(edit rng) else continue
    has_room = [tunnel.plot_of(:well_stairs), tunnel.plot_of(:fig_stairs)].all(
      yard => not big_house.has(yard) and grid.column_of(yard) < grid.columns - 1
    )
    if has_room and big_house.has(tunnel.plot_of(:home)) { return tunnel }
  }
}

// Returns none if the path leaves the village or crosses itself.
fn wander(edit rng: random.Rng) -> Tunnel? {
  var plots: [Plot; cellar_count] = [rng.below(plot_count); cellar_count]
  for i in 1..cellar_count {
    next = try grid.neighbor(plots[i - 1], Direction.all[rng.below(4)])
    if plots[..i].has(next) { return none }
    plots[i] = next
  }

  Tunnel { plots }
}

// The sand, and how it slides. No other module can change a dune's sand.
import ./grid { Direction, Plot, plot_count }

// A slope is steep if it drops at least this far from one plot to the next.
pub const steep_drop = 2

pub type Length = Int where 1 <= it < grid.columns

pub data Slide { from: Plot, to: Plot, length: Length, amount: Size, falls_through: Bool = false }

// Counts the plot where the slide starts, but not the one where it lands.
pub fn Slide.runs_over(self, plot: Plot) -> Bool {
  plot != @to and grid.distance(@from, plot) + grid.distance(plot, @to) == @length
}

pub type NoSlide = no_sand | off_the_edge | too_gentle

pub type Dune {
  pub readonly floor: [u8; plot_count],
  pub readonly sand: [Size; plot_count],
  // The first slide to land here breaks a cellar's roof, and its sand falls in and plugs the hole.
  pub readonly cracked_roof: Plot,
  pub readonly fallen_sand: Size = 0,
}

pub fn Dune.new(floor: [u8; plot_count], sand: [Size; plot_count], cracked_roof: Plot) -> Dune {
  Dune { floor, sand, cracked_roof }
}

pub spec fn Dune.total_sand(self) -> Int { @sand.sum() + @fallen_sand }

pub fn Dune.has_caved_in(self) -> Bool { @fallen_sand > 0 }

pub fn Dune.height(self, plot: Plot) -> Int {
  claim result == @floor[plot] + @sand[plot]

  Int(@floor[plot]) + @sand[plot]
}

pub fn Dune.is_bare(self, plot: Plot) -> Bool { @sand[plot] == 0 }

pub fn Dune.is_steep(self, top: Plot, bottom: Plot) -> Bool {
  @height(top) - @height(bottom) >= steep_drop
}

// Every steep slope with sand on it slides, and nothing else does.
pub spec fn Dune.would_slide(self, from: Plot, direction: Direction) -> Bool {
  @sand[from] > 0
    and grid.neighbor(from, direction) is some(next)
    and @height(from) - @height(next) >= 2
}

// Whether the ground never rises on the way from one plot to another that's straight ahead.
spec fn Dune.never_rises(self, from: Plot, to: Plot, direction: Direction) -> Bool {
  every plot: Plot {
    if grid.is_ahead(from, direction, grid.distance(from, plot), plot)
        and grid.distance(from, plot) < grid.distance(from, to) {
      grid.neighbor(plot, direction) is some(next) and @height(next) <= @height(plot)
    }
  }
}

// Works out what a kick would do. The sand runs straight on until the ground rises or the village
// ends, and pours until the two ends are level or the floor is bare.
pub fn Dune.preview(self, from: Plot, direction: Direction) -> Slide {
  claim succeeds == @would_slide(from, direction)
  claim if succeeds {
    result.from == from and result.length == grid.distance(from, result.to)
  }

  // It runs the way that it was kicked, never uphill, and only a rise or the edge stops it.
  claim if succeeds { grid.is_ahead(from, direction, result.length, result.to) }
  claim if succeeds { @never_rises(from, result.to, direction) }
  claim if succeeds and grid.neighbor(result.to, direction) is some(beyond) {
    @height(beyond) > @height(result.to)
  }

  claim if succeeds { 1 <= result.amount <= @sand[from] }

  // The heap never ends up higher than the place that it fell from.
  claim if succeeds {
    @height(result.to) + result.amount <= @height(from) - result.amount
  }

  // It pours until the floor is bare, or the two ends are within 1 of level. Sand that falls
  // through the roof is counted here as if it had made a heap.
  claim if succeeds and result.amount < @sand[from] {
    (@height(from) - result.amount) - (@height(result.to) + result.amount) <= 1
  }

  claim if succeeds {
    result.falls_through == (result.to == @cracked_roof and @fallen_sand == 0)
  }

  if @is_bare(from) { fail NoSlide.no_sand }
  var to = grid.neighbor(from, direction) else fail NoSlide.off_the_edge
  if not @is_steep(from, to) { fail NoSlide.too_gentle }

  while grid.neighbor(to, direction) is some(next) and @height(next) <= @height(to) { to = next }

  amount = min(@sand[from], (@height(from) - @height(to)) / 2)
  falls_through = to == @cracked_roof and not @has_caved_in()
  Slide { from, to, length: grid.distance(from, to), amount, falls_through }
}

// Whether the slide's sand has gone from its start to its landing, and nothing else has changed.
pub spec fn Dune.has_slid(self, before: Dune, slide: Slide) -> Bool {
  landed = if slide.falls_through { 0 } else { slide.amount }
  @floor == before.floor
    and @cracked_roof == before.cracked_roof
    and @sand[slide.from] == before.sand[slide.from] - slide.amount
    and @sand[slide.to] == before.sand[slide.to] + landed
    and @fallen_sand == before.fallen_sand + slide.amount - landed
    and every plot: Plot {
      if plot != slide.from and plot != slide.to { @sand[plot] == before.sand[plot] }
    }
}

pub fn Dune.kick(edit self, from: Plot, direction: Direction) -> Slide {
  claim @total_sand() == (old self).total_sand()
  claim succeeds == (old self).would_slide(from, direction)
  claim if fails { self == old self }

  // The sand goes just where the preview said, and no other sand moves.
  claim if succeeds { result == (old self).preview(from, direction) }
  claim if succeeds { @has_slid(old self, result) }

  slide = @preview(from, direction)
  @sand[from] -= slide.amount
  if slide.falls_through { @fallen_sand += slide.amount } else { @sand[slide.to] += slide.amount }
  slide
}

pub fn Dune.can_slide(self, from: Plot, direction: Direction) -> Bool {
  claim result == @would_slide(from, direction)

  _ = @preview(from, direction) catch _ { return false }
  true
}

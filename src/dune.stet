// The sand, and how it slides and is dug. No other module can change a dune's sand.
import ./grid { Direction, Plot, Spot, plot_count }

// A slope is steep if it drops at least this far from one plot to the next.
pub const steep_drop = 2

pub type Length = Int where 1 <= it < grid.columns

pub data Slide { from: Plot, to: Plot, length: Length, amount: Size, falls_through: Bool = false }

// Counts the plot where the slide starts, but not the one where it lands.
pub fn Slide.runs_over(self, plot: Plot) -> Bool {
  plot != @to and grid.distance(@from, plot) + grid.distance(plot, @to) == @length
}

pub type NoSlide = no_sand | off_the_edge | too_gentle

pub type Dune {
  pub readonly floor: [u8; plot_count],
  pub readonly sand: [Size; plot_count],
  // The first slide to land here breaks a cellar's roof, and its sand falls in and plugs the hole.
  pub readonly cracked_roof: Plot,
  pub readonly has_caved_in: Bool = false,  // This stays true when the sand has been hauled out.
  pub readonly fallen_sand: Size = 0,
}
  claim @has_caved_in or @fallen_sand == 0

pub fn Dune.new(floor: [u8; plot_count], sand: [Size; plot_count], cracked_roof: Plot) -> Dune {
  Dune { floor, sand, cracked_roof }
}

pub spec fn Dune.total_sand(self) -> Int { @sand.sum() + @fallen_sand }

pub fn Dune.is_vault_blocked(self) -> Bool { @fallen_sand > 0 }

pub type Vault = whole | blocked | cleared

pub fn Dune.vault(self) -> Vault {
  if @is_vault_blocked() { :blocked } else if @has_caved_in { :cleared } else { :whole }
}

pub fn Dune.height(self, plot: Plot) -> Int {
  claim result == @floor[plot] + @sand[plot]

  Int(@floor[plot]) + @sand[plot]
}

pub fn Dune.is_bare(self, plot: Plot) -> Bool { @sand[plot] == 0 }

pub fn Dune.is_steep(self, top: Plot, bottom: Plot) -> Bool {
  @height(top) - @height(bottom) >= steep_drop
}

// Every steep slope with sand on it slides, and nothing else does.
pub spec fn Dune.would_slide(self, from: Plot, direction: Direction) -> Bool {
  @sand[from] > 0
    and grid.neighbor(from, direction) is some(next)
    and @height(from) - @height(next) >= 2
}

// Whether the ground never rises on the way from one plot to another that's straight ahead.
spec fn Dune.never_rises(self, from: Plot, to: Plot, direction: Direction) -> Bool {
  every plot: Plot {
    if grid.is_ahead(from, direction, grid.distance(from, plot), plot)
        and grid.distance(from, plot) < grid.distance(from, to) {
      grid.neighbor(plot, direction) is some(next) and @height(next) <= @height(plot)
    }
  }
}

// Works out what a kick would do. The sand runs straight on until the ground rises or the village
// ends, and pours until the two ends are level or the floor is bare.
pub fn Dune.preview(self, from: Plot, direction: Direction) -> Slide {
  claim succeeds == @would_slide(from, direction)
  claim if succeeds {
    result.from == from and result.length == grid.distance(from, result.to)
  }

  // It runs the way that it was kicked, never uphill, and only a rise or the edge stops it.
  claim if succeeds { grid.is_ahead(from, direction, result.length, result.to) }
  claim if succeeds { @never_rises(from, result.to, direction) }
  claim if succeeds and grid.neighbor(result.to, direction) is some(beyond) {
    @height(beyond) > @height(result.to)
  }

  claim if succeeds { 1 <= result.amount <= @sand[from] }

  // The heap never ends up higher than the place that it fell from.
  claim if succeeds {
    @height(result.to) + result.amount <= @height(from) - result.amount
  }

  // It pours until the floor is bare, or the two ends are within 1 of level. Sand that falls
  // through the roof is counted here as if it had made a heap.
  claim if succeeds and result.amount < @sand[from] {
    (@height(from) - result.amount) - (@height(result.to) + result.amount) <= 1
  }

  claim if succeeds {
    result.falls_through == (result.to == @cracked_roof and not @has_caved_in)
  }

  if @is_bare(from) { fail NoSlide.no_sand }
  var to = grid.neighbor(from, direction) else fail NoSlide.off_the_edge
  if not @is_steep(from, to) { fail NoSlide.too_gentle }

  while grid.neighbor(to, direction) is some(next) and @height(next) <= @height(to) { to = next }

  amount = min(@sand[from], (@height(from) - @height(to)) / 2)
  falls_through = to == @cracked_roof and not @has_caved_in
  Slide { from, to, length: grid.distance(from, to), amount, falls_through }
}

// Whether the slide's sand has gone from its start to its landing, and nothing else has changed.
pub spec fn Dune.has_slid(self, before: Dune, slide: Slide) -> Bool {
  landed = if slide.falls_through { 0 } else { slide.amount }
  @floor == before.floor
    and @cracked_roof == before.cracked_roof
    and @has_caved_in == (before.has_caved_in or slide.falls_through)
    and @sand[slide.from] == before.sand[slide.from] - slide.amount
    and @sand[slide.to] == before.sand[slide.to] + landed
    and @fallen_sand == before.fallen_sand + slide.amount - landed
    and every plot: Plot {
      if plot != slide.from and plot != slide.to { @sand[plot] == before.sand[plot] }
    }
}

pub fn Dune.kick(edit self, from: Plot, direction: Direction) -> Slide {
  claim @total_sand() == (old self).total_sand()
  claim succeeds == (old self).would_slide(from, direction)
  claim if fails { self == old self }

  // The sand goes just where the preview said, and no other sand moves.
  claim if succeeds { result == (old self).preview(from, direction) }
  claim if succeeds { @has_slid(old self, result) }

  slide = @preview(from, direction)
  @sand[from] -= slide.amount
  if slide.falls_through {
    @has_caved_in = true
    @fallen_sand += slide.amount
  } else {
    @sand[slide.to] += slide.amount
  }

  slide
}

pub fn Dune.can_slide(self, from: Plot, direction: Direction) -> Bool {
  claim result == @would_slide(from, direction)

  _ = @preview(from, direction) catch _ { return false }
  true
}

pub type Shovelfuls = Int where it >= 1

// A dig from below ground is a haul, from the vault to the plot above it.
pub data Dig { from: Spot, to: Plot, amount: Shovelfuls }

pub type NoDig = off_the_edge | no_sand | only(Size) | too_high

// Below ground, there's only the sand that has fallen into the vault.
pub fn Dune.sand_at(self, spot: Spot) -> Size {
  if not spot.is_below { return @sand[spot.plot] }
  if spot.plot == @cracked_roof { @fallen_sand } else { 0 }
}

// Why a dig is refused, if it is, as README.md gives the rule. It's for claims, so it mustn't use
// `sand_at` or `steep_drop`.
pub spec fn Dune.objection(self, at: Spot, direction: Direction, count: Shovelfuls) -> NoDig? {
  next = grid.neighbor(at.plot, direction) else {
    return if at.is_below { :no_sand } else { :off_the_edge }
  }

  if at.is_below and next != @cracked_roof { return :no_sand }
  there = if at.is_below { @fallen_sand } else { @sand[at.plot] }
  if there == 0 { return :no_sand }
  if there < count { return :only(there) }
  is_too_high = any thrown in 0..count { @height(next) + thrown >= @height(at.plot) - thrown + 2 }

  if is_too_high and not at.is_below { :too_high } else { none }
}

// Works out what a dig would do. Below ground, any cellar that lies next to the vault is joined to
// it, since the tunnel is too short to double back.
pub fn Dune.preview_dig(self, at: Spot, direction: Direction, count: Shovelfuls) -> Dig {
  claim if @objection(at, direction, count) is some(reason) { fails reason } else { succeeds }
  claim if succeeds {
    result.amount == count
      and grid.is_ahead(at.plot, direction, 1, result.to)
      and result.from == if at.is_below { Spot { plot: @cracked_roof, is_below: true } } else { at }
  }

  to = grid.neighbor(at.plot, direction) else {
    fail if at.is_below { NoDig.no_sand } else { NoDig.off_the_edge }
  }

  from = if at.is_below { Spot { plot: to, is_below: true } } else { at }
  depth = @sand_at(from)
  if depth == 0 { fail NoDig.no_sand }
  if depth < count { fail NoDig.only(depth) }

  // The last shovelful is the highest, since each before it lowers one plot and raises the other.
  last_rise = @height(to) - @height(at.plot) + 2 * (count - 1)
  if not at.is_below and last_rise >= steep_drop { fail NoDig.too_high }
  Dig { from, to, amount: count }
}

// Whether the dig's sand has gone from its start to its landing, and nothing else has changed.
pub spec fn Dune.has_dug(self, before: Dune, dig: Dig) -> Bool {
  @floor == before.floor
    and @cracked_roof == before.cracked_roof
    and @has_caved_in == before.has_caved_in
    and @fallen_sand == before.fallen_sand - (if dig.from.is_below { dig.amount } else { 0 })
    and every plot: Plot {
      gained = if plot == dig.to { dig.amount } else { 0 }
      lost = if dig.from == Spot { plot } { dig.amount } else { 0 }
      @sand[plot] == before.sand[plot] + gained - lost
    }
}

pub fn Dune.dig(edit self, at: Spot, direction: Direction, count: Shovelfuls) -> Dig {
  claim @total_sand() == (old self).total_sand()
  claim succeeds == ((old self).objection(at, direction, count) is none)
  claim if fails { self == old self }

  // The sand goes just where the preview said, and no other sand moves.
  claim if succeeds { result == (old self).preview_dig(at, direction, count) }
  claim if succeeds { @has_dug(old self, result) }

  dig = @preview_dig(at, direction, count)
  if dig.from.is_below { @fallen_sand -= dig.amount } else { @sand[dig.from.plot] -= dig.amount }
  @sand[dig.to] += dig.amount
  dig
}

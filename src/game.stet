// The rules of play. `Game.play` is the only way to change a game.
import ./boom { Thing, thing_count }
import ./dune { Dig, Dune, Shovelfuls, Slide }
import ./grid { Direction, Plot, Spot }
import ./village { Village }

// Water is counted in sips.
pub const starting_water = 60
pub const cistern_water = 30
pub const step_cost = 1
pub const climb_cost = 2
pub const kick_cost = 2
pub const dig_cost = 2    // For each shovelful.
pub const viper_cost = 3  // On top of the step itself.

// What you may set out with. The cistern can take you past it.
pub type Flask = Int where 1 <= it <= 99

// Where a single step is headed.
pub type Bearing = along(Direction) | down | up
pub type Move = walk(Bearing) | kick(Direction) | dig(Direction, Shovelfuls) | leave

// How a move shifted the sand.
pub type Shift = slide(Slide) | dig(Dig)

// Why a turn is refused. The last two are only for trips.
pub type Refusal =
  | no_slide(dune.NoSlide)
  | no_shovel
  | no_dig(dune.NoDig)
  | open_desert
  | wall
  | caved_in
  | no_stairs
  | stairs_buried
  | underground
  | not_at_gate
  | already_left
  | too_thirsty
  | no_route
  | already_there

// A thing is wedged until its note has sounded, and only then can it be found.
pub type Progress = wedged | heard | found

pub type Game {
  pub readonly village: Village,
  pub readonly dune: Dune,
  pub readonly at: Spot,
  pub readonly viper: Plot,  // It hunts by tremor, so it goes to wherever the last slide landed.
  pub readonly water: Size,
  pub readonly things: [Progress; thing_count] = [:wedged; thing_count],
  pub readonly has_left: Bool = false,
}

pub fn Game.new(village: Village, dune: Dune, flask: Flask = starting_water) -> Game {
  claim result.is_fresh(flask) and result.village == village and result.dune == dune

  Game { village, dune, at: Spot { plot: village.start }, viper: village.viper_den, water: flask }
}

pub spec fn Game.is_fresh(self, flask: Int) -> Bool {
  @water == flask
    and @at == Spot { plot: @village.start }
    and @viper == @village.viper_den
    and not @has_left
    and every thing: Thing { @progress(thing) == :wedged }
}

pub fn Game.progress(self, thing: Thing) -> Progress { @things[Int(thing)] }

pub spec fn Game.keeps_finds_of(self, before: Game) -> Bool {
  every thing: Thing {
    if before.progress(thing) == :found { @progress(thing) == :found }
  }
}

pub fn Game.is_within_reach(self, thing: Thing) -> Bool {
  @village.hiding_place(thing) == @at and (@at.is_below or @dune.is_bare(@at.plot))
}

pub fn Game.has_shovel(self) -> Bool { @progress(:shovel) == :found }

pub fn Game.is_at_gate(self) -> Bool { @at == Spot { plot: @village.gate } }

pub fn Game.has_every_keepsake(self) -> Bool {
  Thing.all.all(thing => not thing.is_keepsake or @progress(thing) == :found)
}

pub fn Game.is_won(self) -> Bool {
  claim result
    == (@has_left and every thing: Thing { thing == :cistern or @progress(thing) == :found })

  @has_left and @has_every_keepsake()
}

// Returns the thing that trembles at this slide, unless it has been found.
pub fn Game.answer_to(self, slide: Slide) -> Thing? {
  claim every thing: Thing {
    (result == thing) == (thing.length == slide.length and @progress(thing) != :found)
  }

  Thing.all.first_where(
    thing => thing.note() == boom.note_of(slide.length) and @progress(thing) != :found
  )
}

pub data Step { to: Spot, cost: Size = step_cost }

// Works out a step from any spot, so that a route can be planned without walking it.
pub fn Game.step(self, from: Spot, bearing: Bearing) -> Step {
  match bearing {
    :along(direction) if from.is_below => {
      plot = grid.neighbor(from.plot, direction) else fail Refusal.wall
      if not @village.tunnel.joins(from.plot, plot) { fail Refusal.wall }
      if plot == @dune.cracked_roof and @dune.is_vault_blocked() { fail Refusal.caved_in }
      Step { to: Spot { plot, is_below: true } }
    }
    :along(direction) => {
      plot = grid.neighbor(from.plot, direction) else fail Refusal.open_desert
      cost = if @dune.is_steep(plot, from.plot) { climb_cost } else { step_cost }
      Step { to: Spot { plot }, cost: cost + if plot == @viper { viper_cost } else { 0 } }
    }
    :down | :up => {
      is_below = bearing == :down
      if is_below == from.is_below or not @village.tunnel.has_stairs(from.plot) {
        fail Refusal.no_stairs
      }

      if not @dune.is_bare(from.plot) { fail Refusal.stairs_buried }
      Step { to: Spot { plot: from.plot, is_below } }
    }
  }
}

pub fn water_for(dig: Dig) -> Size { dig_cost * dig.amount }

// Works out what a dig would do, given enough water.
pub fn Game.preview_dig(self, direction: Direction, count: Shovelfuls) -> Dig {
  claim if @progress(:shovel) != :found {
    fails :no_shovel
  } else if @dune.objection(@at, direction, count) is some(reason) {
    fails :no_dig(reason)
  } else {
    succeeds and result == @dune.preview_dig(@at, direction, count)
  }

  if not @has_shovel() { fail Refusal.no_shovel }
  @dune.preview_dig(@at, direction, count) catch reason { fail Refusal.no_dig(reason) }
}

// `allows`, `cost_of` and `leads_to` are the rules as README.md gives them. They're for claims, so
// they mustn't use `step` or the constants above.

// Whether the move can be made, given enough water.
spec fn Game.allows(self, move: Move) -> Bool {
  are_stairs_open = @village.tunnel.has_stairs(@at.plot) and @dune.sand[@at.plot] == 0
  not @has_left and match move {
    :walk(:along(direction)) => grid.neighbor(@at.plot, direction) is some(next) and {
      is_blocked = next == @dune.cracked_roof and @dune.fallen_sand > 0
      not @at.is_below or (@village.tunnel.joins(@at.plot, next) and not is_blocked)
    }
    :walk(:down) => not @at.is_below and are_stairs_open
    :walk(:up) => @at.is_below and are_stairs_open
    :kick(direction) => not @at.is_below and @dune.would_slide(@at.plot, direction)
    :dig(direction, count) =>
      @progress(:shovel) == :found and @dune.objection(@at, direction, count) is none
    :leave => not @at.is_below and @at.plot == @village.gate
  }
}

spec fn Game.cost_of(self, move: Move) -> Int {
  match move {
    :walk(:along(direction)) if not @at.is_below => {
      next = grid.neighbor(@at.plot, direction) else return 0
      is_climb = @dune.height(next) - @dune.height(@at.plot) >= 2
      (if is_climb { 2 } else { 1 }) + (if next == @viper { 3 } else { 0 })
    }
    :walk(_) => 1
    :kick(_) => 2
    :dig(_, count) => 2 * count
    :leave => 0
  }
}

spec fn leads_to(from: Spot, move: Move, to: Spot) -> Bool {
  match move {
    :walk(:along(direction)) =>
      grid.is_ahead(from.plot, direction, 1, to.plot) and to.is_below == from.is_below
    :walk(:down) => to.plot == from.plot and to.is_below
    :walk(:up) => to.plot == from.plot and not to.is_below
    :kick(_) | :dig(_, _) | :leave => to == from
  }
}

spec fn Game.is_in_blocked_vault(self) -> Bool {
  @at.is_below and @at.plot == @dune.cracked_roof and @dune.fallen_sand > 0
}

// Makes one move, and returns any sand that it shifted.
pub fn Game.play(edit self, move: Move) -> Shift? {
  claim @dune.total_sand() == (old @dune).total_sand()
  claim @village == old @village
  claim if fails { self == old self }

  // Every legal move that the water covers is accepted, and no other.
  claim succeeds == ((old self).allows(move) and (old self).cost_of(move) <= old @water)
  claim if succeeds {
    leads_to(old @at, move, @at) and @has_left == (move == :leave)
  }

  claim if succeeds {
    @viper == if result is some(:slide(slide)) { slide.to } else { old @viper }
  }

  // A move takes just its cost, and the cistern gives 30 sips as it's found.
  claim if succeeds {
    finds_cistern = @progress(:cistern) == :found and (old self).progress(:cistern) != :found
    @water == old @water - (old self).cost_of(move) + if finds_cistern { 30 } else { 0 }
  }

  // Nobody walks, kicks or digs for nothing, or ends up inside solid ground.
  claim if succeeds and move != :leave and @progress(:cistern) == (old self).progress(:cistern) {
    @water < old @water
  }

  claim if @at.is_below and @at != old @at { @village.tunnel.plots.has(@at.plot) }

  // Nobody walks into a blocked vault, which has no stairs, or is in it as it falls.
  claim if not @village.tunnel.has_stairs(@dune.cracked_roof) and @is_in_blocked_vault() {
    (old self).is_in_blocked_vault()
  }

  // Only a kick or a dig moves sand, and it does what was previewed.
  claim if succeeds {
    match move {
      :kick(direction) => result is some(:slide(slide))
        and slide == (old @dune).preview((old @at).plot, direction)
        and @dune.has_slid(old @dune, slide)
      :dig(direction, count) => result is some(:dig(dig))
        and dig == (old self).preview_dig(direction, count)
        and @dune.has_dug(old @dune, dig)
      else => result is none and @dune == old @dune
    }
  }

  // Digging disturbs nothing, and never puts sand in the tunnel.
  claim if move is :dig(_, _) {
    @viper == old @viper
      and @dune.has_caved_in == (old @dune).has_caved_in
      and @dune.fallen_sand <= (old @dune).fallen_sand
      and every thing: Thing {
        (@progress(thing) == :wedged) == ((old self).progress(thing) == :wedged)
      }
  }

  // The vault caves in once at most.
  claim if (old @dune).has_caved_in {
    @dune.has_caved_in and @dune.fallen_sand <= (old @dune).fallen_sand
  }

  // A thing comes loose at its own length of slide, and at no other time.
  claim if succeeds {
    every thing: Thing {
      is_called = result is some(:slide(slide)) and slide.length == thing.length
      (@progress(thing) != :wedged) == ((old self).progress(thing) != :wedged or is_called)
    }
  }

  // Nothing is found from afar or through sand, and nothing that's found is lost.
  claim every thing: Thing {
    if (old self).progress(thing) == :found {
      @progress(thing) == :found
    } else if @progress(thing) == :found {
      @at == @village.hiding_place(thing) and (@at.is_below or @dune.sand[@at.plot] == 0)
    } else {
      true
    }
  }

  // Nothing that's loose is left lying at your feet.
  claim if succeeds {
    every thing: Thing {
      if @at == @village.hiding_place(thing) and (@at.is_below or @dune.sand[@at.plot] == 0) {
        @progress(thing) != :heard
      }
    }
  }

  if @has_left { fail Refusal.already_left }

  var shift: Shift? = none
  match move {
    :walk(bearing) => {
      step = @step(@at, bearing)
      @drink(step.cost)
      @at = step.to
    }
    :kick(direction) => shift = :slide(@kick(direction))
    :dig(direction, count) => shift = :dig(@dig(direction, count))
    :leave => {
      if not @is_at_gate() { fail Refusal.not_at_gate }
      @has_left = true
    }
  }

  @pick_up()
  shift
}

fn Game.drink(edit self, sips: Size) {
  if @water < sips { fail Refusal.too_thirsty }
  @water -= sips
}

fn Game.kick(edit self, direction: Direction) -> Slide {
  if @at.is_below { fail Refusal.underground }
  var after = @dune
  slide = after.kick(@at.plot, direction) catch reason { fail Refusal.no_slide(reason) }
  @drink(kick_cost)
  @dune = after
  @viper = slide.to
  if @answer_to(slide) is some(thing) { @things[Int(thing)] = :heard }
  slide
}

fn Game.dig(edit self, direction: Direction, count: Shovelfuls) -> Dig {
  @drink(water_for(@preview_dig(direction, count)))
  @dune.dig(@at, direction, count) catch _ { panic("a dig that was previewed can be done") }
}

fn Game.pick_up(edit self) {
  for thing in Thing.all {
    if @progress(thing) == :heard and @is_within_reach(thing) {
      @things[Int(thing)] = :found
      if thing == :cistern { @water += cistern_water }
    }
  }
}

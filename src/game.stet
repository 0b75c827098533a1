// The rules of play. `Game.play` is the only way to change a game.
import ./boom { Thing, thing_count }
import ./dune { Dune, Slide }
import ./grid { Direction, Plot }
import ./village { Village }

// Water is counted in sips.
pub const starting_water = 60
pub const cistern_water = 20
pub const step_cost = 1
pub const climb_cost = 2
pub const kick_cost = 2

pub type Move = walk(Direction) | kick(Direction) | leave

pub type Refusal = no_slide(dune.NoSlide) | open_desert | not_at_gate | already_left | too_thirsty

// A thing is wedged until its note has sounded, and only then can it be found.
pub type Progress = wedged | heard | found

pub type Game {
  pub readonly village: Village,
  pub readonly dune: Dune,
  pub readonly at: Plot,
  pub readonly water: Size = starting_water,
  pub readonly things: [Progress; thing_count] = [:wedged; thing_count],
  pub readonly has_left: Bool = false,
}

pub fn Game.new(village: Village, dune: Dune) -> Game { Game { village, dune, at: village.start } }

pub fn Game.progress(self, thing: Thing) -> Progress { @things[Int(thing)] }

pub fn Game.is_within_reach(self, thing: Thing) -> Bool {
  @village.hiding_place(thing) == @at and @dune.is_bare(@at)
}

pub fn Game.has_every_keepsake(self) -> Bool {
  Thing.all.all(thing => not thing.is_keepsake or @progress(thing) == :found)
}

pub fn Game.is_won(self) -> Bool { @has_left and @has_every_keepsake() }

// Returns the thing that trembles at this slide, unless it has been found.
pub fn Game.answer_to(self, slide: Slide) -> Thing? {
  Thing.all.first_where(
    thing => thing.note() == boom.note_of(slide.length) and @progress(thing) != :found
  )
}

pub data Step { to: Plot, cost: Size }

// Works out a step from any plot, so that a route can be planned without walking it.
pub fn Game.step(self, from: Plot, direction: Direction) -> Step {
  to = grid.neighbor(from, direction) else fail Refusal.open_desert
  Step { to, cost: if @dune.is_steep(to, from) { climb_cost } else { step_cost } }
}

// Makes one move, and returns the slide if it was a kick.
pub fn Game.play(edit self, move: Move) -> Slide? {
  if @has_left { fail Refusal.already_left }

  var slide: Slide? = none
  match move {
    :walk(direction) => {
      step = @step(@at, direction)
      @drink(step.cost)
      @at = step.to
    }
    :kick(direction) => slide = @kick(direction)
    :leave => {
      if @at != @village.gate { fail Refusal.not_at_gate }
      @has_left = true
    }
  }

  @pick_up()
  slide
}

fn Game.drink(edit self, sips: Size) {
  if @water < sips { fail Refusal.too_thirsty }
  @water -= sips
}

fn Game.kick(edit self, direction: Direction) -> Slide {
  var after = @dune
  slide = after.kick(@at, direction) catch reason { fail Refusal.no_slide(reason) }
  @drink(kick_cost)
  @dune = after
  if @answer_to(slide) is some(thing) { @things[Int(thing)] = :heard }
  slide
}

fn Game.pick_up(edit self) {
  for thing in Thing.all {
    if @progress(thing) == :heard and @is_within_reach(thing) {
      @things[Int(thing)] = :found
      if thing == :cistern { @water += cistern_water }
    }
  }
}

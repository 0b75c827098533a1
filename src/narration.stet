// Puts the game's events into words.
import ./boom { Thing }
import ./dune { Dig, Slide }
import ./game { Game, Refusal, Shift, water_for }
import ./grid { Direction, Plot, Spot }
import ./page { Page }
import ./story
import ./walls { Walls }

// Until you've seen it whole, you take any part of the big house for your own.
fn place_name(game: Game, seen: Walls, plot: Plot) -> Text {
  is_mistaken = game.village.is_in_big_house(plot) and seen.at(plot) != :whole
  name = story.name_of(if is_mistaken { :home } else { game.village.places[plot] })
  "{name} ({grid.name_of(plot)})"
}

fn whereabouts(spot: Spot) -> Text {
  "{if spot.is_below { "in the cellar under" } else { "at" }} {grid.name_of(spot.plot)}"
}

const no_route = "You can't get there from here. Cellars are reached by a bare yard's stairs."
const open_desert = "There's only open desert that way."

pub table refusal(reason: Refusal) -> Text {
  :no_slide(:no_sand)      => "There's no sand there to slide."
  :no_slide(:off_the_edge) => "That's the edge of the village, and nothing slides that way."
  :no_slide(:too_gentle)   => "That slope is too gentle. The next plot has to be 2 or more lower."
  :no_shovel               => "You have nothing to dig with."
  :no_dig(:off_the_edge)   => open_desert
  :no_dig(:no_sand)        => "There's no sand to dig."
  :no_dig(:only(depth))    => "There's only {depth} sand to dig."
  :no_dig(:too_high)       => "You can't throw sand that high."
  :open_desert             => open_desert
  :wall                    => "The tunnel doesn't go that way."
  :caved_in                => "The vault has caved in, and sand fills the tunnel."
  :no_stairs               => "No stairs lead that way from here. They're in the two yards."
  :stairs_buried           => "The stairs are buried. Their yard has to be bare."
  :underground             => "There's nothing to kick down here."
  :not_at_gate             => "You can only leave by the gate."
  :already_left            => "You have already left."
  :too_thirsty             => "You haven't enough water for that. You can `undo` or `restart`."
  :no_route                => no_route
  :already_there           => "You're already there."
}

// Says what a kick would do.
pub fn forecast(game: Game, direction: Direction, slide: Slide) -> Text {
  var text = "{direction.arrow} {direction.name}: {slide.amount} sand slides {slide.length}"
  text += " to {grid.name_of(slide.to)}, note {boom.note_of(slide.length).letter}"
  if game.answer_to(slide) is some(thing) { text += " ({thing.name})" }
  if slide.amount == game.dune.sand[slide.from] { text += ", bares {grid.name_of(slide.from)}" }
  if slide.falls_through { text += ", BREAKS A CELLAR ROOF" }
  text
}

// Says what a dig would do.
pub fn dig_forecast(game: Game, direction: Direction, dig: Dig) -> Text {
  source = if dig.from.is_below { "the vault" } else { grid.name_of(dig.from.plot) }
  var text = "Dig {direction.arrow} {direction.name}: {dig.amount} sand from {source}"
  text += " to {grid.name_of(dig.to)}, {water_for(dig)} sips"
  if dig.amount == game.dune.sand_at(dig.from) {
    text += if dig.from.is_below { ", opens the tunnel" } else { ", bares {source}" }
  }

  text
}

pub fn list_slopes(edit page: Page, game: Game, plot: Plot) {
  var has_slope = false
  for direction in Direction.all {
    slide = game.dune.preview(plot, direction) catch _ { continue }
    page.quote("  {forecast(game, direction, slide)}", :sand)
    has_slope = true
  }

  if not has_slope {
    page.quote("  Nothing will slide from {grid.name_of(plot)}.", :sand)
  }
}

pub fn tell_shift(edit page: Page, before: Game, after: Game, seen: Walls, shift: Shift) {
  match shift {
    :slide(slide) => {
      tell_slide(edit page, after, seen, slide)
      if before.answer_to(slide) is some(thing) { tell_tremor(edit page, after, thing) }
    }
    :dig(dig) => tell_dig(edit page, after, seen, dig)
  }
}

fn tell_slide(edit page: Page, after: Game, seen: Walls, slide: Slide) {
  note = boom.note_of(slide.length)
  page.say(
    "You kick, and {slide.amount} sand slides {slide.length.with_noun("plot", "plots")}, onto {place_name(after, seen, slide.to)}."
  )
  page.quote("    {story.sound_of(note)}    ({note.letter}, {note.hertz} Hz)", :orange)
  if slide.falls_through {
    page.say("A roof gives way, and the sand pours into the tunnel below.", :red)
  }

  tell_uncovering(edit page, after, slide.from)
}

fn tell_dig(edit page: Page, after: Game, seen: Walls, dig: Dig) {
  if dig.from.is_below {
    opening = if after.dune.is_vault_blocked() { "" } else { " The tunnel is open." }
    page.say("You haul {dig.amount} sand up through the roof.{opening}")
  } else {
    page.say(
      "You dig {dig.amount} sand onto {place_name(after, seen, dig.to)}. The dune stays quiet."
    )
    tell_uncovering(edit page, after, dig.from.plot)
  }
}

fn tell_uncovering(edit page: Page, after: Game, plot: Plot) {
  if after.dune.is_bare(plot) { page.say(story.uncovering(after.village.places[plot])) }
}

fn tell_tremor(edit page: Page, game: Game, thing: Thing) {
  page.say("{story.trembling(thing)} {whereabouts(game.village.hiding_place(thing))}.", :tremor)
}

pub fn tell_finds(edit page: Page, finds: [Thing]) {
  for thing in finds {
    page.skip_line()
    page.say("You have found {story.title_of(thing)}, and {story.mistake(thing)}.", :green)
    page.say(story.explanation(thing))
    if thing == :cistern {
      page.say("You draw {game.cistern_water} sips, all there is.", :blue)
    }

    if thing == :shovel { page.say("With it you can `dig`. `help` says how.") }
  }

  if not finds.is_empty() { page.skip_line() }
}

fn describe_cellar(game: Game) -> Text {
  cellar = game.village.tunnel.cellar_under(game.at.plot) else panic("only cellars are below")
  if cellar != :vault { return story.inside(cellar) }
  match game.dune.vault() {
    :whole => story.inside(:vault)
    :blocked => panic("`Game.play` lets nobody into a blocked vault")
    :cleared => story.inside_cleared_vault
  }
}

// Says where you are, and what you could do there.
pub fn tell_surroundings(edit page: Page, game: Game, seen: Walls) {
  plot = game.at.plot
  if game.at.is_below {
    page.say(describe_cellar(game))
  } else if game.dune.is_bare(plot) {
    page.say("You are in {place_name(game, seen, plot)}, on the bare floor.")
  } else {
    page.say("You are on {game.dune.sand[plot]} sand, over {place_name(game, seen, plot)}.")
  }

  if not game.at.is_below {
    list_slopes(edit page, game, plot)
    if plot == game.viper { page.say("A horned viper watches your ankles.", :red) }
    if game.village.tunnel.has_stairs(plot) and game.dune.is_bare(plot) {
      page.say("You can go `down`.")
    }

    if game.is_at_gate() { page.say("The truck is here, whenever you want to `leave`.") }
  }

  for thing in Thing.all {
    if game.progress(thing) == :wedged and game.is_within_reach(thing) {
      page.say("Something is stuck fast here. A slide of {thing.length} would loosen it.", :tremor)
    }
  }

  if game.water == 0 and not game.is_at_gate() {
    page.say("Your flask is dry, and you can go no farther. You can `undo` or `restart`.", :red)
  }
}

fn keepsake_count(game: Game) -> Int {
  Thing.all.count(thing => thing.is_keepsake and game.progress(thing) == :found)
}

pub fn tell_supplies(edit page: Page, game: Game) {
  gauge = "▮".repeat(game.water.ceil_div(5))
  keepsakes = "keepsakes {keepsake_count(game)} of {Thing.all.count(thing => thing.is_keepsake)}"
  page.quote("Water {game.water} {gauge}   {keepsakes}", if game.water < 15 { :red } else { :blue })
}

pub fn tell_bag(edit page: Page, game: Game) {
  for thing in Thing.all {
    heading = "Slide of {thing.length}, note {thing.note().letter}: {story.title_of(thing)}"
    match game.progress(thing) {
      :wedged => page.say("{heading}, not yet heard.")
      :heard => page.say("{heading}, {whereabouts(game.village.hiding_place(thing))}.", :tremor)
      :found => {
        page.say("{heading}, and {story.mistake(thing)}.", :green)
        page.say(story.explanation(thing))
      }
    }
  }
}

pub fn tell_ending(edit page: Page, game: Game) {
  page.say(story.ending(keepsake_count(game)))
  page.skip_line()
  tell_supplies(edit page, game)
}

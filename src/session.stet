// One sitting: a line comes in, and a page goes out.
import ./chart
import ./command { Command }
import ./dune { Shovelfuls }
import ./game { Game, Refusal, Shift }
import ./grid { Direction, Plot }
import ./hints { Hints }
import ./narration
import ./page { Page }
import ./route { Action }
import ./story
import ./walls { Walls }

// A turn that was taken, with what's needed to take it back.
data Turn { before: Game, walls: Walls }

pub type Session {
  pub readonly game: Game,
  walls: Walls = Walls(),
  turns: List<Turn> = [],
  hints: Hints,
  has_quit: Bool = false,
}
  // However many turns are taken back, there's the same sand.
  claim every turn in @turns { turn.before.dune.total_sand() == @game.dune.total_sand() }

pub fn Session.new(start: Game, solution: [Action]) -> Session {
  claim result.game == start and result.turns.is_empty() and not result.has_quit

  Session { game: start, hints: Hints(start, solution) }
}

pub fn Session.is_over(self) -> Bool { @has_quit or @game.has_left }

pub fn Session.welcome(self, seed: Int) -> Page {
  var page = Page()
  page.quote("{story.title}   (village {seed})", :bold)
  page.say(story.opening)
  page.skip_line()
  @look(edit page)
  tip = match Direction.all.last_where(
    direction => @game.dune.can_slide(@game.at.plot, direction)
  ) {
    some(slope) => "`preview {slope.name}`, `kick {slope.name}` or `go B2`"
    none => "`go B2`, and look for a plot with an arrow"
  }

  page.say("Try {tip}. `help` explains the rest.")
  page
}

// Whether the game, the map and the turns that can be taken back are all as they were.
spec fn Session.is_unchanged(self, before: Session) -> Bool {
  @game == before.game and @walls == before.walls and @turns == before.turns
}

// Whether the action was played by the game's rules and remembered, or else refused for free.
spec fn Session.has_tried(self, before: Session, action: Action) -> Bool {
  if action != :go(before.game.at) and outcome(before.game, action) is some(after) {
    @game == after
      and @turns.size == before.turns.size + 1
      and @turns[..before.turns.size] == before.turns
      and @turns[before.turns.size].before == before.game
      and @turns[before.turns.size].walls == before.walls
  } else {
    @is_unchanged(before)
  }
}

spec fn Session.has_taken_back(self, before: Session, count: Int) -> Bool {
  if not (1 <= count <= before.turns.size) { return @is_unchanged(before) }
  kept = before.turns.size - count
  @game == before.turns[kept].before
    and @walls == before.turns[kept].walls
    and @turns == before.turns[..kept]
}

spec fn Session.first_game(self) -> Game {
  if @turns.is_empty() { @game } else { @turns[0].before }
}

// Returns the game after the action, or none if it's refused. Claims can't call `perform` itself.
fn outcome(game: Game, action: Action) -> Game? {
  var after = copy game
  _ = route.perform(edit after, action) catch _ { return none }
  after
}

pub fn Session.respond(edit self, line: Str) -> Page {
  claim @game.dune.total_sand() == (old @game).dune.total_sand()

  // Only a turn that's accepted, an undo or a restart changes anything.
  claim match command.parse(line) {
    some(:act(action)) => @has_tried(old self, action)
    some(:undo(count)) => @has_taken_back(old self, count)
    some(:restart) => @has_taken_back(old self, (old @turns).size)
    else => @is_unchanged(old self)
  }

  // Whatever you've typed, `restart` gives back the game that you set out with, and so its flask.
  claim @first_game() == (old self).first_game()
  claim if command.parse(line) is some(:restart) { @game == (old self).first_game() }

  // Nothing that you type loses a find, unless you ask to go back.
  claim command.parse(line) is some(:undo(_) | :restart) or @game.keeps_finds_of(old @game)

  // Nothing but asking for a hint changes what the hints have seen.
  claim command.parse(line) is some(:hint) or identical(@hints, old @hints)

  // Nothing is saved, so only quitting or walking out may end a sitting.
  claim @is_over() == (old @has_quit or command.parse(line) is some(:quit) or @game.has_left)

  var page = Page()
  match command.parse(line) {
    some(typed) => @obey(edit page, typed)
    none => page.say("That isn't a command. `help` lists them.")
  }

  page
}

fn Session.obey(edit self, edit page: Page, typed: Command) {
  match typed {
    :act(action) => @act(edit page, action)
    :list_slopes(plot) => narration.list_slopes(edit page, @game, plot else @game.at.plot)
    :preview(plot, direction) => @preview(edit page, plot else @game.at.plot, direction)
    :preview_dig(direction, count) => @preview_dig(edit page, direction, count)
    :look => @look(edit page)
    :bag => narration.tell_bag(edit page, @game)
    :hint => @hint(edit page)
    :undo(count) => @take_back(edit page, count)
    :restart => @take_back(edit page, @turns.size)
    :help => page.quote(command.help)
    :quit => {
      page.say("You fold up the map. The dune will keep.")
      @has_quit = true
    }
  }
}

fn Session.look(self, edit page: Page) {
  chart.draw(edit page, @game, @walls)
  narration.tell_supplies(edit page, @game)
  narration.tell_surroundings(edit page, @game, @walls)
}

fn Session.preview(self, edit page: Page, plot: Plot, direction: Direction) {
  slide = @game.dune.preview(plot, direction) catch reason {
    return page.say(narration.refusal(:no_slide(reason)))
  }

  chart.draw(edit page, @game, @walls, :previewing(direction, slide))
  page.say("From {grid.name_of(plot)} {narration.forecast(@game, direction, slide)}", :sand)
}

fn Session.preview_dig(self, edit page: Page, direction: Direction, count: Shovelfuls) {
  dig = @game.preview_dig(direction, count) catch reason {
    return page.say(narration.refusal(reason))
  }

  page.say(narration.dig_forecast(@game, direction, dig), :sand)
}

fn Session.act(edit self, edit page: Page, action: Action) {
  before = @game
  shift = @take_turn(action) catch reason { return page.say(narration.refusal(reason)) }
  if @game.has_left { return narration.tell_ending(edit page, @game) }
  @show_turn(edit page, before, shift)
}

// Plays the turn and remembers it, or else fails and changes nothing.
fn Session.take_turn(edit self, action: Action) -> Shift? {
  if action == :go(@game.at) { fail Refusal.already_there }

  turn = Turn { before: @game, walls: @walls }
  shift = route.perform(edit @game, action)
  @turns.push(turn)
  if shift is some(shifted) { @walls.note(shifted, @game.dune) }
  shift
}

fn Session.show_turn(self, edit page: Page, before: Game, shift: Shift?) {
  chart.draw(edit page, @game, @walls, chart.occasion_after(shift))
  narration.tell_supplies(edit page, @game)
  if shift is some(shifted) {
    narration.tell_shift(edit page, before, @game, @walls, shifted)
  }

  narration.tell_finds(edit page, route.finds_between(before, @game))
  narration.tell_surroundings(edit page, @game, @walls)
}

fn Session.take_back(edit self, edit page: Page, count: Size) {
  if @turns.is_empty() { return page.say("There's nothing to take back.") }
  if count > @turns.size {
    return page.say("You have only taken {@turns.size.with_noun("turn", "turns")}.")
  }

  kept = @turns.size - count
  @game = @turns[kept].before
  @walls = @turns[kept].walls
  @turns.truncate(kept)
  @look(edit page)
  page.say("No, that isn't how it went. You take back {count.with_noun("turn", "turns")}.")
}

fn Session.hint(edit self, edit page: Page) {
  advice = match @hints.advise(@turns.map(turn => turn.before) + [@game]) {
    :play(action) => "`{command.spell(action)}`."
    :undo(count) => "I can't see a way from here. There's one after `undo {count}`."
  }

  page.say("Papa would say: {advice}")
}

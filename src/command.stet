// The lines that a player can type.
import ./dune { Shovelfuls }
import ./grid { Direction, Plot, Spot }
import ./route { Action }

pub type TurnCount = Size where it >= 1

pub type Command =
  | act(Action)
  | list_slopes(Plot?)  // With no plot, it's the one that you're on.
  | preview(Plot?, Direction)
  | preview_dig(Direction, Shovelfuls)
  | look
  | bag
  | hint
  | undo(TurnCount)
  | restart
  | help
  | quit

pub const help = """
  north south east west   walk one plot (n s e w): 1 sip, or 2 up a steep slope
  down, up                take a yard's stairs, once they're bare (d u): 1 sip
  go C2, go under C2      walk to a plot, or its cellar, by the cheapest way
  kick east               kick the slope you're on (k e): 2 sips
  preview east            show where it would land (p e): free
  preview C2 east         the same for any plot; `preview C2` lists its slopes
  dig east, dig east 2    throw sand onto the next plot (dig e): 2 sips each
  preview dig east 2      say what that dig would do (p dig e 2): free
  look, bag               the map again (or an empty line); what you've found
  undo, undo 3, restart   take back a turn, several, or all of them
  hint                    the next turn of a way to win
  leave                   walk out at the gate, and end the game
  help, quit

  A slope is steep if the next plot is 2 or more lower. Kicked sand runs straight
  on until the ground rises, and pours until both ends are level or your plot is
  bare. Each length of slide sounds one note, which shakes one thing loose:

    1 teacups    2 goat's collar    3 shovel    4 school bell    5 cistern

  Sound a thing's note, then stand on its bare floor, or in its cellar. Heaps cut
  later slides short, so think about the long ones first. A slide that breaks the
  vault carries what it would have if the roof had held, so it needn't end level.

  With the shovel you can dig, which is silent and shakes nothing loose. Sand can
  go uphill, but no shovelful onto a plot that's by then 2 or more higher than
  yours. From a cellar beside the fallen vault, dig toward it to haul its sand up
  through the roof. The last of it opens the tunnel for good.
  """

pub fn parse(line: Str) -> Command? {
  lowered = line.lower_ascii()
  match lowered.words().list() {
    [] | ["look" | "l" | "map" | "m"] => :look
    ["bag" | "b" | "inventory" | "i"] => :bag
    ["hint"] => :hint
    ["undo" | "z"] => :undo(1)
    ["undo" | "z", count] => :undo(try TurnCount.of(try count.to_int()))
    ["restart"] => :restart
    ["help" | "h" | "?"] => :help
    ["quit" | "exit"] => :quit
    ["leave"] => :act(:move(:leave))
    ["kick" | "k", word] => :act(:move(:kick(try direction_named(word))))
    ["dig", word] => :act(:move(:dig(try direction_named(word), 1)))
    ["dig", word, count] => :act(:move(:dig(try direction_named(word), try shovelfuls(count))))
    ["preview" | "p", "dig", word] => :preview_dig(try direction_named(word), 1)
    ["preview" | "p", "dig", word, count] =>
      :preview_dig(try direction_named(word), try shovelfuls(count))
    ["preview" | "p"] => :list_slopes(none)
    ["preview" | "p", word] if direction_named(word) is some(direction) => :preview(none, direction)
    ["preview" | "p", name] => :list_slopes(try grid.plot_named(name))
    ["preview" | "p", name, word] => :preview(try grid.plot_named(name), try direction_named(word))
    ["go" | "g", "under", name] =>
      :act(:go(Spot { plot: try grid.plot_named(name), is_below: true }))
    ["go" | "g", word] | [word] => :act(try walk_to(word))
    else => none
  }
}

fn direction_named(word: Str) -> Direction? {
  Direction.all.first_where(direction => word == direction.name or word == direction.name[..1])
}

fn shovelfuls(word: Str) -> Shovelfuls? { Shovelfuls.of(try word.to_int()) }

fn walk_to(word: Str) -> Action? {
  if direction_named(word) is some(direction) { return :move(:walk(:along(direction))) }
  match word {
    "down" | "d" => :move(:walk(:down))
    "up" | "u" => :move(:walk(:up))
    else => :go(Spot { plot: try grid.plot_named(word) })
  }
}

// Returns the line that a player would type for an action.
pub fn spell(action: Action) -> Text {
  match action {
    :go(spot) => "go {if spot.is_below { "under " } else { "" }}{grid.name_of(spot.plot)}"
    :move(:walk(:along(direction))) => direction.name
    :move(:walk(:down)) => "down"
    :move(:walk(:up)) => "up"
    :move(:kick(direction)) => "kick {direction.name}"
    :move(:dig(direction, 1)) => "dig {direction.name}"
    :move(:dig(direction, count)) => "dig {direction.name} {count}"
    :move(:leave) => "leave"
  }
}

test "an action reads back as it was spelled" (action: Action) {
  expect parse(spell(action)) == :act(action)
}

expect parse("  K  e ") == :act(:move(:kick(:east)))
expect parse("c2") == :act(:go(Spot { plot: 8 }))
expect parse(each("quit", "exit")) == :quit
expect parse("p") == :list_slopes(none) and parse("p b1") == :list_slopes(1)
expect parse("p s") == :preview(none, :south) and parse("preview B1 w") == :preview(1, :west)
expect parse(each("kick", "kick up", "go", "go g9", "p a1 a2", "undo -1", "undo x", "dig")) is none
expect parse("DIG e 2") == :act(:move(:dig(:east, 2)))
expect parse(each("dig up", "dig 2", "dig e 0", "dig e -1", "dig e x", "dig e 1 1")) is none
expect parse("p dig w") == :preview_dig(:west, 1) and parse("p dig e 2") == :preview_dig(:east, 2)
expect parse(each("p dig", "p dig up", "p dig e 0", "p b2 dig e", "p dig e 1 1")) is none

test "no slip of one key turns an everyday command into one that `undo` can't take back" {
  turns = "n,s,e,w,d,u,north,south,east,west,down,up,c2,go c2,k e,kick east,dig e"
  meant = each("{turns},,p,p e,preview,look,bag,undo,hint,help".split(',').map(line => "{line}"))
  keys = List.filled_by(95, i => "{Char(u8(Int(' ') + i))}") + [""]
  for at in 0..=meant.size {
    // A key is added here, or takes the place of the right one, or the right one is missed.
    for end in at..=min(at + 1, meant.size) {
      slips = keys.map(key => "{meant[..at]}{key}{meant[end..]}")
      expect slips.filter(slip => parse(slip) is some(:quit | :restart | :act(:move(:leave)))) == []
    }
  }
}

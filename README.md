# The House Under the Dune

A puzzle for the terminal. A dune swallowed your village, and you've come back with the crayon map
you drew at six. Kick sand off one place and onto another, listen to what trembles at the boom, find
four keepsakes, and reach the gate before your water runs out.

    stet build              # writes tmp/main
    tmp/main                # a village at random
    tmp/main --seed 11      # the same village every time

It reads and prints whole lines of UTF-8, 80 columns wide, and looks best in a window of 40 rows or
more. It uses color on a terminal, unless NO_COLOR is set. It saves nothing.

## Playing
In village 11, try `preview east`, `kick east`, `go B1` and `kick east`. `help` lists every command.

- Under each place, `18 ░░░░↓→` means a height of 18, 4 of it sand, and steep slopes to the south
  and east. A slope is steep if the next plot is 2 or more lower.
- Kicked sand runs straight on until the ground rises, and pours until both ends are level or your
  plot is bare. The heap that it leaves will cut later slides short.
- A slide of 1 plot shakes the teacups loose, 2 the goat's collar, 3 the shovel, 4 the school bell
  and 5 the cistern. The tremor marks the map, with ▼ if it's in a cellar. Stand on that bare floor,
  or in that cellar, to find the thing.
- The two yards have stairs to a tunnel. A slide that lands on its cracked vault blocks it for good.
- You have 60 sips, and the cistern holds 30 more. A step costs 1, a steep climb or a kick 2, and
  stepping onto the viper's plot (`~s~e`) 3 extra. The viper goes to where the last slide landed.
- Previews, `hint` and `undo` are free. `leave` at the gate ends the game.

## How sure it is
**Proved,** of the rules in src/dune.stet, src/boom.stet and src/game.stet:
- No move creates or loses sand, counting what falls into the tunnel.
- Each length of slide has one note, and a longer slide has a lower one.
- Every steep slope with sand on it can slide. A kick makes the slide that the preview works out,
  and no other sand moves.
- A thing comes loose at its own length of slide, and at no other time. It's only found where it
  lies, on a bare floor or in its cellar, and no later move loses it.
- A single move that's refused changes nothing.

**Checked on every start:** before you see a village, a solution is replayed under the real rules,
and has to walk out with all four keepsakes. It's proved that no village skips this check. That the
search for such a village ends is only tested.

**Only tested:** where a slide stops and how much it carries, the cost of water, routes and refused
trips, that the solution also reaches the cistern, that a seed repeats its village, hints, undo,
reading commands, and everything that's drawn or said, including the tremors and previews on the map.

# The House Under the Dune

A puzzle for the terminal. A dune swallowed your village, and you've come back with the crayon map
you drew at six. Kick sand off one place and onto another, listen to what trembles at the boom, find
four keepsakes, and reach the gate before your water runs out.

    stet build              # writes tmp/main
    tmp/main                # a village at random
    tmp/main --seed 11      # the same village every time
    tmp/main --water 40     # start with 40 sips, not 60

`--water N` takes a whole number from 1 to 99, with or without `--seed`, and changes nothing but the
water. A flask that's too small to win the village is a bad option, and the message names one that's
enough. Most villages need 10 to 20 sips, and a flask near that limit can take a few seconds to
check. With no seed, you get a village that your flask can win, if it holds 5 sips or more.

It reads and prints whole lines of UTF-8, 80 columns wide, and looks best in a window of 40 rows or
more. It uses color on a terminal, unless NO_COLOR is set. It saves nothing.

## Playing
In village 11, try `preview east`, `kick east`, `go B1` and `kick east`. `help` lists every command.

- Under each place, `18 ░░░░↓→` means a height of 18, 4 of it sand, and steep slopes to the south
  and east. A slope is steep if the next plot is 2 or more lower.
- Kicked sand runs straight on until the ground rises, and pours until both ends are level or your
  plot is bare. The heap that it leaves will cut later slides short.
- A slide of 1 plot shakes the teacups loose, 2 the goat's collar, 3 the shovel, 4 the school bell
  and 5 the cistern. The tremor marks the map, with ▼ if it's in a cellar. Stand on that bare floor,
  or in that cellar, to find the thing.
- The two yards have stairs to a tunnel. A slide that lands on its cracked vault falls in and
  blocks it. That happens once at most.
- Once you've found the shovel, `dig east 2` throws 2 sand from your plot onto the next, for 2 sips
  each, and `preview dig east 2` says what that would do. Sand can go uphill, but no shovelful onto
  a plot that's by then 2 or more higher than yours. A dig is done whole or not at all.
- Digging is silent: nothing comes loose, the viper stays and the vault holds. From a cellar beside
  the fallen vault, dig toward it to haul its sand onto the plot above, however high that is. The
  last of it opens the tunnel. Every village can be won without digging.
- You have 60 sips, or what `--water` says, and the cistern holds 30 more, even past 99. A step
  costs 1, a steep climb or a kick 2, and stepping onto the viper's plot (`~s~e`) 3 extra. The viper
  goes to where the last slide landed.
- Previews, `hint` and `undo` are free. A hint only digs if it sees no other way. `leave` at the
  gate ends the game.

## How sure it is
**Proved,** for every call that returns. That the game never crashes or hangs is only tested.
- *Sand.* No move, trip or undo creates or loses sand, counting what falls into the tunnel.
- *Slides* (src/dune.stet). Every steep slope with sand on it can slide, and no other. A slide runs
  straight in the direction kicked, never uphill, until the ground rises or the village ends. It
  pours until the floor is bare or the two ends are within 1 of level, and the heap never ends up
  the higher one. The first to land on the cracked vault falls through it, and no other does. That
  slide carries just what it would have if the roof had held, so its ends needn't finish level.
- *Kicks.* A kick leaves the game's dune changed by just the slide that the preview works out. No
  other move but a dig shifts any sand. Putting the preview into words and onto the map is only
  tested.
- *Digs.* A dig is accepted just when you have the shovel, the sand is there, no shovelful is thrown
  too high and the water covers it. It moves just the sand that its preview works out, for 2 sips
  each. It makes no slide, loosens nothing, leaves the viper and breaks no roof. The words of its
  preview, its report and its refusals are only tested, and so is that it prints no note.
- *The vault.* It caves in once at most, and blocks the tunnel just while fallen sand lies in it. Any
  cellar next to it can haul. That those are the two that the tunnel joins to it is only tested.
- *Notes* (src/boom.stet). Each length of slide has one note, and a longer slide has a lower one.
  That this is the note which is printed is only tested.
- *Single moves* (src/game.stet). A step, a kick, a dig or leaving is accepted just when it's legal
  and the water covers it. It takes you where it should, and costs what's listed above. The
  cistern gives its 30 sips once, as it's found, and nothing else changes the water. The viper moves
  only to where a slide lands. The tunnel has stairs at its two ends and joins its cellars in order,
  provided that it doesn't cross itself, which is only tested.
- *Finds.* A thing comes loose at its own length of slide, and at no other time. It's found as soon
  as it's loose and you're on its bare floor or in its cellar, and never otherwise. Only `undo` or
  `restart` can take a find away. Which length goes with which thing is only tested.
- *Trips* (src/route.stet). A trip moves no sand and shakes nothing loose, and one that's refused
  changes nothing. That it arrives, takes the cheapest way, and is only refused for want of a way or
  of water, is only tested.
- *What's free* (src/session.stet). A preview, a hint, a line that isn't a command, a refused turn,
  and any other command but a turn, `undo` or `restart`, all leave the game, the walls that you've
  seen and the turns to undo as they were. `undo` and `restart` bring back exactly the game and the
  walls from before those turns. No command ends the game but `quit`, or `leave` at the gate. Which
  command a line is read as is only tested.
- *The flask* (src/seeds.stet, src/main.stet). A game starts with just the water that was asked for,
  or 60, and `restart` gives back that same game. Giving a village another flask changes nothing
  else in it, and a flask that its usual solution wins on is never refused by that step. Reading the
  option, and that the village is the one for your seed, are only tested.

**Checked on every start:** before you see a village, a solution is replayed under the real rules,
on your flask, and has to walk out with all four keepsakes, having found the cistern and never dug.
It's proved that the game you're given passes this check, and is a new game. The replay's own loop
is only tested, and so is that the search for such a village ends. The compiler checks that the
search can't read the clock, the system's random numbers or anything else but its seed and flask.

**Only tested,** besides what's named above:
- At many points of random games, above ground and below: the marks, heights, slopes and previews on
  the map, what's said of slides, digs, tremors, places and things, and that every line fits 80
  columns.
- On random seeds: how a village is laid out, that its things hide apart, how real walls replace the
  crayon, and that the commands which the welcome suggests work.
- On chosen villages: that following hints wins, that they dig only if they see no other way, that a
  position keeps its hint, that the solution leaves 30 sips to spare, that a seed keeps its village,
  and the rest of what's drawn or said.
- On chosen villages: that a flask is refused only if no way wins on it, and that following hints
  wins on the smallest. The search for such a way isn't complete, so it could miss one.
- That a hint comes within two seconds. The slowest that a random search found takes about half a
  second, or a second and a half with `--water 99`.

# The House Under the Dune

A puzzle for the terminal. A dune swallowed your village, and you've come back with the crayon map
you drew at six. Kick sand off one place and onto another, listen to what trembles at the boom, find
four keepsakes, and reach the gate before your water runs out.

    stet build              # writes tmp/main
    tmp/main                # a village at random
    tmp/main --seed 11      # the same village every time
    tmp/main --water 40     # start with 40 sips, not 60

`--water N` takes a whole number from 1 to 99, with or without `--seed`, and changes nothing but the
water. Each village has one limit, usually 10 to 20 sips. Every flask from there to 99 starts, and a
smaller one is a bad option, whose message names the limit. The limit can be above what perfect play
needs: village 902 can be won on 15, but starts on 17. A refusal or a tight flask can take some
seconds, and rarely more than ten. With no seed, you get a village that your flask can win, if it
holds 5 sips or more.

It reads and prints whole lines of UTF-8, 80 columns wide, and looks best in a window of 40 rows or
more. It uses color on a terminal, unless NO_COLOR is set. It saves nothing.

## Playing
In village 11, try `preview east`, `kick east`, `go B1` and `kick east`. `help` lists every command.

- Under each place, `18 ░░░░↓→` means a height of 18, 4 of it sand, and steep slopes to the south
  and east. A slope is steep if the next plot is 2 or more lower.
- Kicked sand runs straight on until the ground rises, and pours until both ends are level or your
  plot is bare. The heap that it leaves will cut later slides short.
- A slide of 1 plot shakes the teacups loose, 2 the goat's collar, 3 the shovel, 4 the school bell
  and 5 the cistern. The tremor marks the map, with ▼ if it's in a cellar. Stand on that bare floor,
  or in that cellar, to find the thing.
- The two yards have stairs to a tunnel. A slide that lands on its cracked vault falls in and
  blocks it. That happens once at most.
- Once you've found the shovel, `dig east 2` throws 2 sand from your plot onto the next, for 2 sips
  each, and `preview dig east 2` says what that would do. Sand can go uphill, but no shovelful onto
  a plot that's by then 2 or more higher than yours. A dig is done whole or not at all.
- Digging is silent: nothing comes loose, the viper stays and the vault holds. From a cellar beside
  the fallen vault, dig toward it to haul its sand onto the plot above, however high that is. The
  last of it opens the tunnel. Every village can be won without digging.
- You have 60 sips, or what `--water` says, and the cistern holds 30 more, even past 99. A step
  costs 1, a steep climb or a kick 2, and stepping onto the viper's plot (`~s~e`) 3 extra. The viper
  goes to where the last slide landed.
- Previews, `hint` and `undo` are free. A hint only digs if it sees no other way. It can miss a way,
  so a game can sometimes be won without the undo that it advises.
- `leave` at the gate ends the game.

## How sure it is
**Proved,** for every call that returns. The proofs are about what happens in the game. Reading your
commands and options, and everything that's printed, from the map to a note's name, are only tested.
So is that the game never crashes or hangs.
- *Sand.* No move, trip or undo creates or loses sand, counting what falls into the tunnel.
- *Slides* (src/dune.stet). Every steep slope with sand on it can slide, and no other. A slide runs
  straight in the direction kicked, never uphill, until the ground rises or the village ends. It
  pours until the floor is bare or the two ends are within 1 of level, and the heap never ends up
  the higher one. The first to land on the cracked vault falls through it, and no other does. That
  slide carries just what it would have if the roof had held, so its ends needn't finish level.
- *Kicks.* A kick moves just the sand that its preview works out. Only kicks and digs move sand.
- *Digs.* A dig is accepted just when you have the shovel, the sand is there, no shovelful is thrown
  too high and the water covers it. It moves just the sand that its preview works out, for 2 sips
  each. It makes no slide, loosens nothing, leaves the viper and breaks no roof.
- *The tunnel.* The vault caves in once at most, and blocks the tunnel just while fallen sand lies
  in it. You can haul that sand from any cellar next to it. The tunnel joins its cellars in order,
  with stairs at its two ends, provided that it doesn't cross itself. That it never crosses itself,
  or doubles back beside the vault, is only tested.
- *Notes* (src/boom.stet). Each length of slide has one note, and a longer slide has a lower one.
- *Single moves* (src/game.stet). A step, a kick, a dig or leaving is accepted just when it's legal
  and the water covers it. It takes you where it should, and costs what's listed above. The
  cistern gives its 30 sips once, as it's found, and nothing else changes the water. The viper moves
  only to where a slide lands.
- *Finds.* A thing comes loose at its own length of slide, and at no other time. It's found as soon
  as it's loose and you're on its bare floor or in its cellar, and never otherwise. Only `undo` or
  `restart` can take a find away. Which length goes with which thing is only tested.
- *Trips* (src/route.stet). A trip by `go` moves no sand and shakes nothing loose, and one that's
  refused changes nothing. The rest is only tested: that it arrives by the cheapest way, costs just
  that water, never walks you out of the gate, and is only refused for want of a way or of water.
- *What's free* (src/session.stet). Only an accepted turn, `undo` or `restart` changes the game, the
  walls that you've seen or the turns that you can undo. So previews, hints, typos and refused turns
  cost nothing. `undo` and `restart` bring back exactly the game and the walls from before those
  turns. Apart from trips, no command ends the game but `quit`, or `leave` at the gate.
- *Hints* (src/hints.stet). Asked twice about the same turns, a hint chooses the same advice, and no
  other command changes what the hints have seen. That it's asked about the turns that you really
  took, and that its advice is good, are only tested.
- *The flask* (src/seeds.stet, src/main.stet). A game starts with just the water that was asked for,
  or 60, and `restart` gives back that same game. Giving a village another flask changes nothing
  else in it. A village that refuses a flask has one limit: it gives every flask from there to 99,
  and none below. That the message prints this limit is only tested, and so is that you get the
  village for your seed. It isn't proved that a refused flask is too small, and sometimes it isn't.

**Checked on every start:** before you see a village, a solution is replayed under the real rules,
on your flask, and has to walk out with all four keepsakes, having found the cistern and never dug.
It's proved that the game you're given passes this check, and is a new game. That a way which was
found on a smaller flask wins on yours too is checked by that replay, and not proved. The replay's
own loop is only tested, and so is that the search for such a village ends. The compiler checks that
the search can't read the clock, the system's random numbers or anything but its seed and flask.

**Only tested,** besides what's named above:
- At many points of random games, above ground and below: the marks, heights, slopes and previews on
  the map, what's said of slides, digs, tremors, places and things, the order of a trip's finds, and
  that every line fits 80 columns.
- On random seeds: how a village is laid out, that its things hide apart, how real walls replace the
  crayon, and that the commands which the welcome suggests work.
- On chosen villages: that following hints wins, that they dig only if they see no other way, that a
  position keeps its hint, that an advised undo is never followed by the turn that it took back,
  that the solution leaves 30 sips to spare, that a seed keeps its village, and the rest of what's
  drawn or said.
- On chosen villages: that a flask is refused only if no way wins on it, and that following hints
  wins on the smallest. About one village in 40 refuses a flask that could win it. REVIEWS.md has
  the cases.
- That a hint comes within two seconds. The slowest that a random search found takes about half a
  second, or a little over one with `--water 99`.

# The House Under the Dune

This is a puzzle game for the terminal. A dune swallowed your village, and you've come back with the
crayon map that you drew at six. You kick sand off one place and onto another, and buried things
tremble at the boom. To win, find four keepsakes and leave by the gate before your water runs out.

## Build and start it
The game is written in Stet. Build it with `stet build`, which writes `tmp/main`, and then run that.

    tmp/main                # a village at random
    tmp/main --seed 11      # the same village every time
    tmp/main --water 40     # start with 40 sips of water, not 60

It reads and prints whole lines of UTF-8, 80 columns wide, and looks best in a window of 40 rows or
more. It uses color on a terminal, unless NO_COLOR is set. It saves nothing.

## A first kick
This command starts village 11, types `kick east`, and shows the game's reply:

    echo 'kick east' | tmp/main --seed 11 | tail -n 30

```text
       A            B            C            D            E            F
    ┬  ┬   ┬    ┌┴─┴──┴─┴┐   ┌┴─┴──┴─┴┐   ┌┴─┴──┴─┴┐   ┌─┬─  ─┬─┐      ,-~~~s~e
    │  │ ┬ │    (oo)####,     /^^^^^\     (  ) ) (      n | ( )       |!    ||
1  ─┴[YOU]─┴─     "/\ /\      |_ABC_!     (._)(___)    w'w'w'ww       |!    ||
   date palms    BLOO GOTE     SKOOL         POTS        NANNA          GAYT
      18        18 ░░░░↓→     15 ░░░↓→      11 ░░→       6 ░░░        5 ░×5
    o O  o                ,/\.   S s       /\/\ _o        s S        P  ^  P
   \~~~~~~~/          ,-'/ // '~.|#|      (_._./        ,~----.      |\/ \/|
2   \.____/       ,~'/ // / // / '-.       || ||       (_/_/_/_)     |o_n_o|
    BATH NO!    </_/_//_/_//_/_//_/_\>      KAMMEL        BЯED        PALISS
   21 ░░░↑↓→     16 ░░░░→      11 ░░        10 ░░░      9 ░░░↑↓→       5 ░░
    @  *  @      | [+]  MY HOWSE [+] |       (@&@&)      * \ ' *    v  /\  v
   \!/\|/\!/     | zZz       ,--. ME |      (&@&&@)      <=====]      |oo| v
3  ww'ww'www     | o~-<-<    | o!  O |        )(  .-"      /_\        !oo|
    FLOWRS       |_PaPa______|__|_/^\|      FIG YARD    BANG BANG     BERDS
    19 ░░░→      15 ░░░→     13 ░░░░↑→     10 ░░░░→       5 ░░         4 ░░
      ':'       z  ≈≈≈≈z     /vVvVvV\           /)/)     |^^^|>      (@) (@)
    ,~~~-._/)  ((cistern▼))  |oo8o0o|      (+)-(..)       |o|         |>o<|
4  (o__,_../     (=n=)       |.!  |_|      /_\  ||||      |_|        [.____]
    WAYL YARD    BEES OW       MARKIT        DONKY       TOWWER      SWEETS!!
    21 ░░░↑→     17 ░░↑→      14 ░░░░→     12 ░░░↑→    10 ░░░░↑→       3 ░░
Under each place: its height, ░ its sand, and arrows down its steep slopes.
Water 58 ▮▮▮▮▮▮▮▮▮▮▮▮   keepsakes 0 of 4
You kick, and 2 sand slides 5 plots, onto the gate (F1).
    B O O O O O O M M M M M    (D, 73 Hz)
The date palms. One has kept a green leaf up in the air all this time.
The cistern moans, and its seal cracks, in the cellar under B4.
You are in the date palms (A1), on the bare floor.
  Nothing will slide from A1.
```

The slide has bared A1, and real walls have begun to replace the crayon along its path. Its note has
shaken the cistern loose, under B4. To play on, run `tmp/main --seed 11` and type `preview east`,
`kick east`, `go B1` and `kick east`. `help` lists every command.

## How to play
**Read the map.** Under a place, `18 ░░░░↓→` means that its height is 18, that 4 of that is sand,
and that it has steep slopes to the south and east. A slope is steep if the next plot is 2 or more
lower.

**Kick a steep slope.** The sand runs straight on until the ground rises, and pours until both ends
are level or your plot is bare. The heap that it leaves will cut later slides short.

**Listen.** Each length of slide sounds one note, which shakes one thing loose. A slide of 1 plot
loosens the teacups, 2 the goat's collar, 3 the shovel, 4 the school bell and 5 the cistern. The
tremor marks the map, with ▼ if the thing is in a cellar. Stand on that bare floor, or in that
cellar, to find it. Until its note has sounded, a thing stays wedged, even on a bare floor.

**Go below.** The two yards have stairs to a tunnel. A slide that lands on the tunnel's cracked
vault falls in and blocks it. That happens once at most.

**Watch your water.** You have 60 sips, or what `--water` says, and the cistern holds 30 more, which
can take you past 99. A step costs 1 sip, and a steep climb or a kick costs 2. Stepping onto the
viper's plot (`~s~e`) costs 3 extra, and the viper goes to where the last slide landed.

**Dig, if you like.** Every village can be won without digging. But once you've found the shovel,
`dig east 2` throws 2 sand from your plot onto the next, for 2 sips each, and `preview dig east 2`
says what that would do. Sand can go uphill, but no shovelful can go onto a plot that's by then 2 or
more higher than yours. A dig is done whole or not at all.

Digging is silent, so nothing comes loose, the viper stays and the vault holds. From a cellar beside
the fallen vault, dig toward it to haul its sand onto the plot above, however high that is. The last
of that sand opens the tunnel.

**Ask for help.** Previews, `hint` and `undo` are free. A hint only digs if it sees no other way. It
can miss a way, so a game can sometimes be won without the undo that it advises.

**Walk out.** Typing `leave` at the gate ends the game.

## Choosing your flask
`--water N` takes a whole number from 1 to 99, with or without `--seed`, and changes nothing but the
water. Each village has one limit, which is usually 10 to 20 sips. Every flask from there to 99
starts a game. A smaller one is refused as a bad option, in a message that names the limit.

A refused flask can sometimes win, because the limit comes from a search that can miss a way. That
happens in about one village in 40. For example, village 902 refuses anything below 17 sips, though
it can be won on 15. The search for a refusal or a tight flask can take some seconds, and rarely
more than ten.

With no seed, you get a village that your flask can win. None is known for fewer than 5 sips, so
such a flask is refused.

## What is proved
These rules are proved for every call that returns. The proofs are about what happens in the game.
Reading your commands and options is only tested, and so is everything that's printed, from the map
to a note's name. That the game never crashes or hangs is only tested too.

### Sand, slides and notes
No move, trip or undo creates or loses sand, counting what falls into the tunnel. Only kicks and
digs move sand, and a kick moves just the sand that its preview works out.

Every steep slope with sand on it can slide, and no other can. A slide runs straight in the
direction kicked, never uphill, until the ground rises or the village ends. It pours until the floor
is bare or the two ends are within 1 of level, and the heap never ends up the higher one.

Each length of slide has one note, and a longer slide has a lower one.

### The tunnel
The first slide to land on the cracked vault falls through it, and no other does, so the vault caves
in once at most. That slide carries just what it would have if the roof had held, so its ends
needn't finish level. The vault blocks the tunnel just while fallen sand lies in it, and you can
haul that sand from any cellar next to it.

The tunnel joins its cellars in order, with stairs at its two ends, provided that it doesn't cross
itself. That it never crosses itself, or doubles back beside the vault, is only tested.

### Moves and water
A step, a kick, a dig or leaving is accepted just when it's legal and the water covers it. It takes
you where it should, and costs what this page says. The cistern gives its 30 sips once, as it's
found, and nothing else changes the water. The viper moves only to where a slide lands.

A dig is accepted just when you have the shovel, the sand is there, no shovelful is thrown too high
and the water covers it. It moves just the sand that its preview works out, for 2 sips each. It
makes no slide, loosens nothing, leaves the viper where it is and breaks no roof.

A trip by `go` moves no sand and shakes nothing loose, and one that's refused changes nothing. The
rest is only tested: that a trip arrives by the cheapest way, costs just that water, never walks you
out of the gate, and is only refused for want of a way or of water.

### Finds
A thing comes loose at its own length of slide, and at no other time. It's found as soon as it's
loose and you're on its bare floor or in its cellar, and never otherwise. Only `undo` or `restart`
can take a find away. Which length goes with which thing is only tested.

### Undo, hints and what's free
Only an accepted turn, `undo` or `restart` changes the game, the walls that you've seen or the turns
that you can undo. So previews, hints, typos and refused turns cost nothing. `undo` and `restart`
bring back exactly the game and the walls from before those turns. Apart from trips, no command ends
the game but `quit`, or `leave` at the gate.

Asked twice about the same turns, a hint chooses the same advice, and no other command changes what
the hints have seen. That it's asked about the turns that you really took, and that its advice is
good, are only tested.

### The flask
A game starts with just the water that was asked for, or 60, and `restart` gives back that same
game. Giving a village another flask changes nothing else in it. A village that refuses a flask has
one limit: it gives every flask from there to 99, and none below. That the message prints this limit
is only tested, and so is that you get the village for your seed.

## What is checked on every start
Before you see a village, a solution is replayed under the real rules, on your flask. It has to walk
out with all four keepsakes, having found the cistern and never dug. It's proved that the game
you're given passes this check, and is a new game.

That a way which was found on a smaller flask wins on yours too is checked by that replay, and isn't
proved. The replay's own loop is only tested, and so is that the search for such a village ends. The
compiler checks that the search can't read the clock, the system's random numbers or anything but
its seed and flask.

## What else is only tested
Random games are checked at many points, above ground and below. Those tests look at the map's
marks, heights, slopes and previews, and at what's said of slides, digs, tremors, places and things.
They also check the order of a trip's finds, and that every line fits 80 columns.

Random seeds are used to test how a village is laid out, that its things hide apart, how real walls
replace the crayon, and that the commands which the welcome suggests work.

The rest is tested on chosen villages:
- Following the hints wins, even on the smallest flask, and they dig only if they see no other way.
- Once a hint has named a turn for a position, that position keeps it, however you get there.
- After you take an advised undo, the next hint is never the turn that was played from there.
- A hint comes within two seconds. The slowest that a random search found takes about half a second,
  or a little over one with `--water 99`.
- The solution leaves 30 sips to spare, and a seed keeps its village.
- In the villages that were chosen to test it, the limit matches what a complete search found.
- Everything else that's drawn or said is tested in this way too.

To check all this yourself, run `stet prove --thorough`, and then `stet test --thorough --scripts`.
Each claim stands beside its code in src/, mostly in dune.stet, game.stet and session.stet.

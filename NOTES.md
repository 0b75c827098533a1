# Notes

## Open questions
None.

## Rules that must always hold
1. Sand is never created or lost.
2. The same length of slide always gives the same note, and a longer slide a lower one.
3. A slide or a dig moves just the sand that its preview said, to just that place, and a dig takes
   just that water. A preview, a mistyped command or a refused one costs me nothing.
4. Buried things tremble to their own note and to no other, and the map shows where they really are.
5. I start, and `restart`, with exactly the water that I asked for, and on that water I can recover
   everything and walk out, without digging. So every village has one limit, of 60 or less. It gives
   every flask from there to 99, and a smaller one is a bad option, whose refusal names the limit.
6. The same seed is always the same village. The flask changes nothing but the water: not the map,
   the sand, the hiding places or the costs.
7. A keepsake that I've found stays mine unless I take turns back, and `undo` takes a turn back
   whole, even a dig.
8. Digging never sounds a note, shakes anything loose or breaks a roof.
9. The vault caves in once at most, and is blocked only while fallen sand lies in it.
10. Asking for a hint again, with no turn, undo or restart between, gives the same answer.

## Other rules
Villages and flasks:
- A village is only offered if the solver's way takes at least 7 kicks and no digs, finds the
  cistern, and ends with 30 sips or more, on a flask of 60. Changing that search or a cost can
  therefore change a seed's village.
- A village's limit is the smallest flask on which a wider search finds a way that recovers
  everything, including the cistern, without digging. Changing that search can move a limit. A flask
  of 60 or more needs no such search.
- With no seed, 20 villages are tried at random. If the flask wins none of them, as is likely below
  10 sips, the village is one of a dozen that are known to be thrifty.

Turns:
- Things are picked up without a command, even in the middle of a trip, which tells of them in the
  order that it came to them. The bag lists them by their length of slide.
- A trip by `go` is one turn, and isn't begun unless the water will cover it. It never goes out of
  its way to refill at the cistern.
- A dig is one turn. It's refused for the first of these that applies: no shovel, the village's edge
  (above ground), no sand, too little sand, too high a throw, too little water. Its preview is one
  line, and gives the same refusals but the last.
- A dig's count is read like an undo's: below 1, or too long for 64 bits, it isn't a command.
- Finding the shovel ends with a line that points to `dig`. The bag doesn't repeat it.
- Once the vault has caved in, later slides lie on top of it.
- Running dry doesn't end the program, so that turns can still be taken back.
- Before a hint advises an undo, it looks for a way with digs, which may fetch the shovel first. It
  names the fewest turns to undo for a way that it can see, with digs or without.

The map:
- The map only draws an arrow down a steep slope that has sand to slide.
- A slide shows the real walls where it starts, and the roofs that it runs over. A dig shows your
  plot's walls, and hauling from the vault shows none. Burying a place again doesn't hide its walls,
  but `undo` takes them back, and the map's marks too.
- The map gives a place its real name once it has been bare. The text gives it even while it's
  buried, except that the three neighbors under the big house are called your house until they have
  been bare.
- The tunnel's map marks only what's in its cellars, and labels the vault `cleared` once its last
  sand has been hauled out. A slide's preview from a cellar shows the surface, with every mark, and
  with you as `[YOU▼]`.
- On a terminal of 16 colors, all that's in the sand's color is plain yellow (code 33).

Ending:
- The gate lets you out however deep it's buried, and with any number of keepsakes.
- `quit`, `exit`, `leave` and `restart` ask no question and can't be undone, so none has a shortcut.
- The end of input ends the game with exit code 0, and a bad option exits with 2. Input that can't
  be read exits with 1, and output that can't be written with 101, or 141 for a closed pipe.

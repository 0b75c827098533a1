# Notes

## Open questions
None.

## Rules that must always hold
1. Sand is never created or lost.
2. The same length of slide always gives the same note, and a longer slide a lower one.
3. A slide lands just where the preview said, and previewing costs nothing.
4. Buried things tremble to their own note and to no other, and the map shows where they really are.
5. Every seeded village lets me recover everything and walk out on the water I have, from its start
   and without digging, and the same seed is always the same village.
6. A mistyped or refused command costs me nothing, and a keepsake that I've found stays mine.
7. Digging never sounds a note, shakes anything loose or breaks a roof.
8. A dig moves just the sand that its preview said, for just that water. A refused dig costs nothing,
   and `undo` takes a dig back whole.
9. The vault caves in once at most, and is blocked only while fallen sand lies in it.
10. A game that starts has exactly the water that I asked for, and `restart` gives me just that again.
11. The flask changes nothing but the water. The map, the sand, the hiding places and the costs are
    the ones that the seed has without it.
12. If a village gives me a flask, it gives me every larger one up to 99, and its refusal names the
    smallest that it gives. By rule 5, a flask that's too small to win on is a bad option.
13. Asking for a hint again, with no turn, undo or restart between, gives the same answer.

## Other rules
- The boom is needed: a thing stays wedged until its own note has sounded, even on a bare floor.
- A village is only offered if the solver's way takes at least 7 kicks and no digs, finds the
  cistern, and ends with 30 sips or more, on a flask of 60. Changing that search or a cost can
  therefore change a seed's village.
- A village's limit is the smallest flask on which a way is found that recovers everything,
  including the cistern, without digging. That search is wide but not complete, so changing it can
  move a limit. A refusal or a tight flask may take some seconds, but 60 or more needs no search.
- With `--water` and no seed, the village is one that the flask can win. If 20 at random can't be
  won, as is likely below 10 sips, it's one of a dozen that are known to be thrifty. Below 5 sips,
  none is known, and the flask is refused.
- `quit`, `exit`, `leave` and `restart` ask no question and can't be undone, so none has a shortcut.
- Things are picked up without a command, even in the middle of a trip, which tells of them in the
  order that it came to them. The bag lists them by their length of slide.
- A trip by `go` is one turn, and isn't begun unless the water will cover it. It never goes out of
  its way to refill at the cistern.
- The map only draws an arrow down a steep slope that has sand to slide.
- On a terminal of 16 colors, all that's in the sand's color is plain yellow (code 33).
- Running dry doesn't end the program, so that turns can still be taken back.
- Undo takes back finds, and the map's marks and walls too. Burying a place again doesn't hide its
  real walls.
- A slide shows the real walls where it starts, and the roofs that it runs over. A dig shows your
  plot's walls, and hauling from the vault shows none. The map gives a place its real name once it
  has been bare. The text gives it even while it's buried, except that the three neighbors under the
  big house are called your house until they have been bare.
- The tunnel's map marks only what's in its cellars. A slide's preview from a cellar shows the
  surface, with every mark, and with you as `[YOU▼]`.
- The gate lets you out however deep it's buried, and with any number of keepsakes.
- Once the vault has caved in, later slides lie on top of it. When its last sand has been hauled
  out, the map labels it `cleared`.
- A dig is one turn, done whole or not at all. It's refused for the first of these that applies: no
  shovel, the village's edge (above ground), no sand, too little sand, too high a throw, too little
  water. Its preview is one line, and gives the same refusals but the last.
- A dig's count is read like an undo's: below 1, or too long for 64 bits, it isn't a command.
- Finding the shovel ends with a line that points to `dig`. The bag doesn't repeat it.
- A hint prefers a way without digging. If it sees none, it looks for one with digs, which may fetch
  the shovel first, before it advises an undo. It answers within two seconds.
- Once a hint has named a turn for a position, that position keeps it, however you get there.
- A hint's search can miss a way to win. It then names the fewest turns to undo for a way it can see,
  with digs or without. After that undo, the next hint is never the turn that was played from there.
- The end of input ends the game with exit code 0, and a bad option exits with 2. Input that can't
  be read exits with 1, and output that can't be written with 101, or 141 for a closed pipe.

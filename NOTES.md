# Notes

## Open questions
- The brief doesn't say whether the boom is needed or only helpful. Here it's needed: a thing stays
  wedged until its own note has sounded, even on a bare floor.
- "Every seeded village lets you recover everything" is read as a promise about the start. A wrong
  order of slides can spoil a village, so turns can be taken back.
- Should a slide that breaks the vault keep pouring? It carries just what it would have if the roof
  had held, so its ends needn't finish level, though `help` says that they do. In village 14, `go A2`
  and `kick east` leave heights of 18 and 14. Pouring on could change a seed's village.

## Rules that must always hold
1. Sand is never created or lost.
2. The same length of slide always gives the same note, and a longer slide a lower one.
3. A slide lands just where the preview said, and previewing costs nothing.
4. Buried things tremble to their own note and to no other, and the map shows where they really are.
5. Every seeded village lets me recover everything and walk out on the water I have, and the same
   seed is always the same village.
6. A mistyped or refused command costs me nothing, and a keepsake that I've found stays mine.

## Other rules
- A village is only offered if the solver's way takes at least 7 kicks, finds the cistern, and ends
  with 30 sips or more. Changing the solver or a cost can therefore change a seed's village.
- Things are picked up without a command, even in the middle of a trip.
- A trip by `go` is one turn, and isn't begun unless the water will cover it. It never goes out of
  its way to refill at the cistern.
- The map only draws an arrow down a steep slope that has sand to slide.
- Running dry doesn't end the program, so that turns can still be taken back.
- Undo takes back finds, and the map's marks and walls too. Burying a place again doesn't hide its
  real walls.
- A slide shows the real walls where it starts, and the roofs that it runs over. A place gets its
  real name, on the map and in the text, once it has been bare.
- The tunnel's map marks only what's in its cellars. A preview from a cellar shows the surface, with
  every mark, and with you as `[YOU▼]`.
- The gate lets you out however deep it's buried, and with any number of keepsakes.
- The vault only caves in once. Later slides lie on top of it.
- Once a hint has named a turn for a position, that position keeps it, however you get there.
- A hint's search can miss a way to win. It then names the fewest turns to undo for a way it can see.
- The end of input ends the game with exit code 0, and a bad option exits with 2. Input that can't
  be read exits with 1, and output that can't be written with 101, or 141 for a closed pipe.

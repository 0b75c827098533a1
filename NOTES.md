# Notes

## Open questions
- The brief doesn't say whether the boom is needed or only helpful. Here it's needed: a thing stays
  wedged until its own note has sounded, even on a bare floor.
- "Every seeded village lets you recover everything" is read as a promise about the start. A wrong
  order of slides can spoil a village, so turns can be taken back.

## Rules that must always hold
1. Sand is never created or lost.
2. The same length of slide always gives the same note, and a longer slide a lower one.
3. A slide lands just where the preview said, and previewing costs nothing.
4. Buried things tremble to their own note and to no other, and the map shows where they really are.
5. Every seeded village lets me recover everything and walk out on the water I have, and the same
   seed is always the same village.
6. A mistyped or refused command costs me nothing, and a keepsake that I've found stays mine.

# Reviews

## 2027-01-06, at 3fd2567

### Bugs
**1. A flask that wins is refused as "too little", even when a smaller one is given.**
- Input: `--seed 307 --water 28`, or 29, or 30.
- Right answer: a game starts with that water. The ticket offers 1 to 99, and README.md refuses only
  a flask that's too small to win the village. `--seed 307 --water 27` starts, and these turns win
  it with the cistern and no digs, so they win on 28 too:

      go A2, kick east, go B2, kick east, go D3, kick east, go D4, kick east, go E4, kick north,
      go C4, kick east, go under E3, go C2, kick east, go C1, kick east, go under C3, go F3, leave

- What it did: exit 2, with `--water 28 is too little: found no way to win village 307 on it, but 49
  is enough`. It gives 27 and 31, and refuses 24, 25, 26, 28, 29 and 30, all of which win.
- NOTES.md allows for refusing "a flask that would just do". 30 is 6 more than this village needs,
  and 3 more than the game itself accepts.
- It isn't rare. I found the smallest flask of 915 villages, with seeds from 200 to 1294, by a
  complete search. The game refuses that flask in 21: 243, 268, 292, 307, 358, 373, 437, 530, 551,
  700, 715, 726, 740, 758, 882, 884, 902, 913, 1006, 1199 and 1250. I replayed each way in the built
  game. Only in 307 did I see a refusal above a flask that's given.
- A second case: `--seed 902 --water 15` is refused, and so is 16. Played on 60, these turns recover
  everything, and have spent 15 sips on reaching the cistern and 45 at the gate:

      k e, e, e, k e, n, k e, d, s, w, n, s, e, n, u, w, k n, s, k e, e, e, s, k e, n, n, n, k e,
      w, k e, k s, e, e, e, leave

### For the owner to decide
- Should a flask that can't win be refused at all? This is the open question in NOTES.md. The ticket
  names only `0`, `100` and `lots` as bad. But `--water 1` to `4` never start a game, and 53 of
  those 915 villages can't be won on 20.
- The flask that a refusal names can be twice what's needed: 49 in village 307, which needs 24, and
  45 in village 1, which starts on 18. A player who wants a thirsty game has to try each number.
- With `--water 99`, a hint has no time to spare on the two seconds in NOTES.md. In village 1212,
  after `go B1, k e, go C2, k s, k s, k e` and 88 steps that drain the flask, it took 1.8 to 2.0 s
  on an idle machine, and 2.1 s on a busy one. That was the slowest of 445 such games.

### What I tried
- 1,200 villages, each on a tight flask, 60 or 99: about 250,000 steps, trips, kicks, digs, undos,
  restarts and hints, against a separate model of the rules. It checked the water, the notes, the
  finds, each trip's cost, and the map's heights, slopes, marks and viper. Nothing differed, and
  following the hints afterward won every game.
- The complete search above, on 921 villages. It gave up on 6, which aren't counted.
- The 15 given cases, which all match. Odd and repeated options, the extreme seeds, huge counts,
  CR LF, bytes that aren't UTF-8, unreadable input, a full output device, NO_COLOR on a terminal,
  and the game piped into itself. All did what's documented.
- `--water` from 5 to 16 with no seed, which took up to 4 s to start.

## 2027-01-06, second review, at 6aa23cc

The code hasn't changed since the review above, so its bug is still open. This one looked mostly at
what a hint says when it advises an undo.

### Bugs
**1. A hint tells you to undo a turn that its own way to win begins with.** It's minor, and rare.
- Input: `--seed 571`, and then:

      go C2, go B1, k e, go D1, k e, go D3, k e, go A2, k e, hint, hint

- Right answer: `go C3`, both times. NOTES.md lets a hint miss a way, but it must then name "the
  fewest turns to undo for a way it can see". The way that it offers here needs no undo.
- What it did: the first hint says ``I can't see a way from here. There's one after `undo 1`.`` The
  second, with nothing done in between, says `go C3`, and following it wins with 27 sips left. If you
  obey the first and type `undo 1`, the next hint is `kick east`, the very turn that you took back.
- `--seed 1884 --water 30` does the same after `go E4, k e, go B4, k e`.
- It can also name too many turns. In `--seed 1433`, these two hints say `undo 3` and then `undo 2`:

      go D4, k e, go C4, k e, go A2, k e, go F4, k n, go A1, k e, go under C3, go A4, go B1, k e,
      go C2, k e, hint, hint

- Asking again changed the answer at 7 of about 15,000 positions where a hint advised an undo.

### For the owner to decide
- Hints often give up on a game that can be won. NOTES.md allows that, but doesn't say how often. At
  1,088 of 11,340 positions where a hint advised an undo, on flasks of 30 and 60, I won without one,
  by going to some slope, kicking it and then following the hints. I looked only one kick ahead, so
  one in ten is a lower bound. In `--seed 1143`, after `go D3, k n`, the hint is `undo 1`, but this
  wins with 34 sips left and no digs:

      go A1, k e, go B1, k e, go E4, k n, go D3, k e, go E4, k e, go B4, k e, go under D2, go F2, leave

- One slip can lose a whole game, though rule 6 says that a mistyped command costs nothing. `q` is
  the key beside `w`, and quits at once, with nothing saved. `restart` doesn't ask either, and `undo`
  after it says `There's nothing to take back.`
- NOTES.md says that a place gets its real name "on the map and in the text, once it has been bare".
  The text only waits for the three neighbors in the big house. In `--seed 11`, `go F2` says `You are
  on 2 sand, over the inn (F2).` while the map still says `PALISS`. The given cases name buried
  places too, so it's probably the note that's wrong.
- On a terminal of 16 colors, as with `TERM=xterm` or `linux`, sand is drawn in red. So are the
  heights and the previews, which can then look like warnings.

### What I tried
- About 15,000 games in 1,900 villages, mixing hinted turns with random kicks until a hint advised an
  undo, and then asking again. That gave the bug and the first point above.
- A step away and back at each turn of the hinted way, in 1,000 villages. No hint gave up while the
  rest of that way still won.
- Slow hints, by spoiling 2,371 more villages and draining the flask. The slowest took 0.7 s of
  processor time on 60 sips, and 1.7 s on 99.
- 9,000 starts on random seeds below 100,000. None crashed. The slowest took 0.8 s on 60 sips. On
  flasks of 8 to 28, the worst were 3.1 s and 200 MB.
- The 12 thrifty villages on their smallest flasks. Each starts, and has water for the `go B2` that
  its welcome suggests.
- A terminal with five settings of TERM, trying Ctrl-C, an arrow key, and Ctrl-D alone and after a
  command. Nothing went wrong but the color above.

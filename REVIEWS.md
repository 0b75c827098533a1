# Reviews

## 2027-01-06, at 3fd2567

### Bugs
**1. A flask that wins is refused as "too little", even when a smaller one is given.**
- Input: `--seed 307 --water 28`, or 29, or 30.
- Right answer: a game starts with that water. The ticket offers 1 to 99, and README.md refuses only
  a flask that's too small to win the village. `--seed 307 --water 27` starts, and these turns win
  it with the cistern and no digs, so they win on 28 too:

      go A2, kick east, go B2, kick east, go D3, kick east, go D4, kick east, go E4, kick north,
      go C4, kick east, go under E3, go C2, kick east, go C1, kick east, go under C3, go F3, leave

- What it did: exit 2, with `--water 28 is too little: found no way to win village 307 on it, but 49
  is enough`. It gives 27 and 31, and refuses 24, 25, 26, 28, 29 and 30, all of which win.
- NOTES.md allows for refusing "a flask that would just do". 30 is 6 more than this village needs,
  and 3 more than the game itself accepts.
- It isn't rare. I found the smallest flask of 915 villages, with seeds from 200 to 1294, by a
  complete search. The game refuses that flask in 21: 243, 268, 292, 307, 358, 373, 437, 530, 551,
  700, 715, 726, 740, 758, 882, 884, 902, 913, 1006, 1199 and 1250. I replayed each way in the built
  game. Only in 307 did I see a refusal above a flask that's given.
- A second case: `--seed 902 --water 15` is refused, and so is 16. Played on 60, these turns recover
  everything, and have spent 15 sips on reaching the cistern and 45 at the gate:

      k e, e, e, k e, n, k e, d, s, w, n, s, e, n, u, w, k n, s, k e, e, e, s, k e, n, n, n, k e,
      w, k e, k s, e, e, e, leave

### For the owner to decide
- Should a flask that can't win be refused at all? This is the open question in NOTES.md. The ticket
  names only `0`, `100` and `lots` as bad. But `--water 1` to `4` never start a game, and 53 of
  those 915 villages can't be won on 20.
- The flask that a refusal names can be twice what's needed: 49 in village 307, which needs 24, and
  45 in village 1, which starts on 18. A player who wants a thirsty game has to try each number.
- With `--water 99`, a hint has no time to spare on the two seconds in NOTES.md. In village 1212,
  after `go B1, k e, go C2, k s, k s, k e` and 88 steps that drain the flask, it took 1.8 to 2.0 s
  on an idle machine, and 2.1 s on a busy one. That was the slowest of 445 such games.

### What I tried
- 1,200 villages, each on a tight flask, 60 or 99: about 250,000 steps, trips, kicks, digs, undos,
  restarts and hints, against a separate model of the rules. It checked the water, the notes, the
  finds, each trip's cost, and the map's heights, slopes, marks and viper. Nothing differed, and
  following the hints afterward won every game.
- The complete search above, on 921 villages. It gave up on 6, which aren't counted.
- The 15 given cases, which all match. Odd and repeated options, the extreme seeds, huge counts,
  CR LF, bytes that aren't UTF-8, unreadable input, a full output device, NO_COLOR on a terminal,
  and the game piped into itself. All did what's documented.
- `--water` from 5 to 16 with no seed, which took up to 4 s to start.

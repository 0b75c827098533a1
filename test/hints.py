#!/usr/bin/env python3
"""Wins many villages in the built game, $PROGRAM, by asking for hints and following them.

Each answer is read before the next line is typed, so this also shows that none is held back.
"""
import os
import subprocess
import sys


def win(seed, options=()):
    command = [os.environ["PROGRAM"], "--seed", str(seed), *options]
    with subprocess.Popen(
        command, stdin=subprocess.PIPE, stdout=subprocess.PIPE, encoding="utf-8"
    ) as game:
        turn = None
        while turn != "leave":
            print("hint", file=game.stdin, flush=True)
            hint = next(line for line in game.stdout if line.startswith("Papa would say"))
            turn = hint.split("`")[1]
            print(turn, file=game.stdin, flush=True)
        ending = game.stdout.read()
    assert game.returncode == 0 and ending.endswith("keepsakes 4 of 4\n"), (seed, ending)


for seed in range(int(sys.argv[1]) if len(sys.argv) > 1 else 40):
    win(seed)

# Each of these is the smallest flask for its village, but for the last, which is the largest.
for seed, flask in [(0, 18), (6, 19), (11, 18), (84, 8), (58077, 5), (11, 99)]:
    win(seed, ["--water", str(flask)])

# Village 307's limit is 27. The search misses on 28 to 30, which take the way that it found on 27.
for flask in [27, 28, 30]:
    win(307, ["--water", str(flask)])

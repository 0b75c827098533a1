#!/usr/bin/env python3
"""Times the slowest hint that a random search found, in the built game, $PROGRAM.

The village is spoiled with a full flask, which is then drunk a sip at a time, so the hint has to
search from each of those positions, with digs and without.
"""
import os
import subprocess

SPOILING = "go A4,kick east,go B4,kick east,go under C4,go B4,go A3,k s,k e".split(",")
PACING = list("snennwseeneeessnsnnsnsnssnsnsnsnnssnsnsnnsnsnssnnssnnsnssnsnnssnnssnn")


def play(seed, lines, options=()):
    """Returns the output and the game's processor time, which other tests don't add to."""
    before = os.times().children_user
    command = [os.environ["PROGRAM"], "--seed", str(seed), *options]
    output = subprocess.check_output(command, input="\n".join(lines), encoding="utf-8")
    return output, os.times().children_user - before


output, seconds = play(294, SPOILING + PACING + ["hint"])
assert output.endswith("There's one after `undo 70`.\n\n"), output[-200:]

# Without --thorough, scripts get a development build, which is five times slower or more. There the
# limit is the time to open 20 villages, which is under two seconds in a real build.
assert seconds < 2 or seconds < sum(play(seed, [])[1] for seed in range(20)), seconds

# The largest flask leaves more positions to search, and each search goes deeper. Opening 40
# villages takes over two seconds in a real build, so this is only a check that it hasn't doubled.
output, seconds = play(294, SPOILING + PACING + list("sn" * 40) + ["hint"], ["--water", "99"])
assert output.endswith("There's one after `undo 109`.\n\n"), output[-200:]
assert seconds < 2 or seconds < sum(play(seed, [])[1] for seed in range(40)), seconds

# This was the slowest of 445 such games that a reviewer tried.
spoiling = "go B1,k e,go C2,k s,k s,k e".split(",")
output, seconds = play(1212, spoiling + list("sn" * 44) + ["hint"], ["--water", "99"])
assert output.endswith("There's one after `undo 89`.\n\n"), output[-200:]
assert seconds < 2 or seconds < sum(play(seed, [])[1] for seed in range(40)), seconds

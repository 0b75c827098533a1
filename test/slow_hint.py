#!/usr/bin/env python3
"""Times three of the slowest hints that random searches found, in the built game, $PROGRAM.

One is on the usual flask, and two on the largest, which leaves more positions to search and lets
each search go deeper. Each village is spoiled while the flask is full, and the water is then drunk
a sip at a time, so the hint has to search from each of those positions, with digs and without.
"""
import os
import subprocess

SPOILING_294 = "go A4,kick east,go B4,kick east,go under C4,go B4,go A3,k s,k e".split(",")
PACING_294 = list("snennwseeneeessnsnnsnsnssnsnsnsnnssnsnsnnsnsnssnnssnnsnssnsnnssnnssnn")
SPOILING_1212 = "go B1,k e,go C2,k s,k s,k e".split(",")


def play(seed, lines, options=()):
    """Returns the output and the game's processor time, which other tests don't add to."""
    before = os.times().children_user
    command = [os.environ["PROGRAM"], "--seed", str(seed), *options]
    output = subprocess.check_output(command, input="\n".join(lines), encoding="utf-8")
    return output, os.times().children_user - before


def check_hint(seed, lines, undo, villages, options=()):
    """Expects a hint after these lines to advise that undo, within two seconds.

    Without --thorough, scripts get a development build, which is five times slower or more. So a
    hint also passes if it's quicker than opening that many villages. In a real build, 20 take under
    two seconds. 40 take longer, so they only check that the hint's time hasn't doubled.
    """
    output, seconds = play(seed, lines + ["hint"], options)
    assert output.endswith(f"There's one after `undo {undo}`.\n\n"), output[-200:]
    assert seconds < 2 or seconds < sum(play(other, [])[1] for other in range(villages)), seconds


largest = ["--water", "99"]
check_hint(294, SPOILING_294 + PACING_294, undo=70, villages=20)
check_hint(294, SPOILING_294 + PACING_294 + list("sn" * 40), undo=109, villages=40, options=largest)
check_hint(1212, SPOILING_1212 + list("sn" * 44), undo=89, villages=40, options=largest)

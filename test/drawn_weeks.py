#!/usr/bin/env python3
"""Runs the built program, $PROGRAM, on drawn weeks with dropouts, a shower and an outage.

Its fit has to be as likely as the model of someone who knew where each of them was.
"""
import functools
import itertools
import math
import os
import random
import re
import subprocess
import sys

STATES = STEADY, SHOWER, DEAD = range(3)


def draw_week(rng):
    """Returns each probe's true state, and whether it was lost."""
    path = [STEADY] * 604800
    troubles = [(SHOWER, rng.randint(900, 3600)), (DEAD, rng.randint(300, 900))]
    for state, length in troubles + [(DEAD, 3)] * rng.randint(120, 250):
        first = rng.randrange(len(path) - length)
        path[first:first + length] = [state] * length
    losses = [rng.uniform(0.01, 0.03), rng.uniform(0.2, 0.6), 1]
    return path, [rng.random() < losses[state] for state in path]


def counted_log_likelihood(path, log):
    """The log's likelihood, under the model that comes of counting its true moves and losses."""
    moves = [[0] * 3 for _ in STATES]
    results = [[0, 0] for _ in STATES]
    for state, following, is_lost in zip(path, path[1:] + path[:1], log):
        moves[state][following] += 1
        results[state][is_lost] += 1
    visits = [sum(row) for row in moves]

    @functools.cache
    def after_run(state, is_lost, length):
        chances = [j == state for j in STATES]
        for _ in range(length):
            moved = [sum(chances[i] * moves[i][j] / visits[i] for i in STATES) for j in STATES]
            chances = [moved[j] * results[j][is_lost] / visits[j] for j in STATES]
        return chances

    chances, total = [count / len(path) for count in visits], 0
    for is_lost, run in itertools.groupby(log):
        length = len(list(run))
        rows = [after_run(i, is_lost, length) for i in STATES]
        chances = [sum(chances[i] * rows[i][j] for i in STATES) for j in STATES]
        total += math.log(sum(chances))
        chances = [chance / sum(chances) for chance in chances]
    return total


misses = []
for seed in range(16):
    path, log = draw_week(random.Random(seed))
    text = "".join(f"{n} {'lost' if is_lost else 'ok'}\n" for n, is_lost in enumerate(log))
    report = subprocess.check_output(os.environ["PROGRAM"], input=text, text=True)
    fitted = float(re.search(r"3 hidden states +9 +(\S+)", report)[1])
    counted = round(counted_log_likelihood(path, log), 1)
    if fitted < counted:
        misses.append(f"seed {seed}: the fit has {fitted}, and counting gives {counted}")

sys.exit("\n".join(misses) or None)

"""Prints a made-up log for a link that loses about 2% of its probes.

usage: python3 make_log.py steady|bursty|stormy PROBES
"""
import random
import sys

# Each state's loss rate, and its chances of moving to each state.
LINKS = {
    "steady": [(0.02, [1])],
    "bursty": [(0.004, [0.998, 0.002]), (0.8, [0.1, 0.9])],
    "stormy": [
        (0.002, [0.9977, 0.0003, 0.002]),
        (0.2, [0.005, 0.994, 0.001]),
        (0.95, [0.19, 0.01, 0.8]),
    ],
}


def lines(link, probes):
    rng = random.Random(1)
    state = 0
    for number in range(1, probes + 1):
        state = rng.choices(range(len(link)), link[state][1])[0]
        yield f"{number} {'lost' if rng.random() < link[state][0] else 'ok'}\n"


if len(sys.argv) != 3 or sys.argv[1] not in LINKS:
    sys.exit(__doc__)
sys.stdout.writelines(lines(LINKS[sys.argv[1]], int(sys.argv[2])))

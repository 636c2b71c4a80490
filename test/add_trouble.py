"""Adds dropouts of 3 probes, a shower that loses 30% and an outage to the log on standard input.

usage: python3 add_trouble.py SEED DROPOUTS SHOWER_PROBES OUTAGE_PROBES
"""
import random
import sys

seed, dropouts, shower, outage = map(int, sys.argv[1:])
lines = sys.stdin.readlines()
rng = random.Random(seed)
starts = [int(rng.random() * len(lines)) for _ in range(dropouts)]
lost = {start + i for start in starts for i in range(3)}
lost |= {n for n in range(20001, 20001 + shower) if rng.random() < 0.3}
lost |= set(range(50001, 50001 + outage))
sys.stdout.writelines(f"{n} lost\n" if n in lost else line for n, line in enumerate(lines, 1))

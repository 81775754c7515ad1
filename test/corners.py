#!/usr/bin/env python3
"""Plans rooms that have very many corners. None may take minutes."""
import itertools
import math
import os
import re
import subprocess


def order_for(corners, settings, seconds):
    outline = " ".join(f"{x},{y}" for x, y in corners)
    job = f"roll 400\ntrim 5\n{settings}\nroom a {outline}\n"
    report = subprocess.check_output([os.environ["PROGRAM"]], input=job, encoding="utf-8", timeout=seconds)
    return int(re.search(r"Order (\d+) cm", report)[1])


# A room of 7 m square, with a slanted wall in steps of 1 cm.
steps = [corner for i in range(600) for corner in [(700 - i, 100 + i), (699 - i, 100 + i)]]
slanted = [(0, 0), (700, 0), *steps, (100, 700), (0, 700)]
assert order_for(slanted, "", seconds=10) == 1038


def outline_of(rows):
    """Returns the corners of a room that has this left and right in each centimeter of its depth."""
    sides = [[(row[side], y + step) for y, row in enumerate(rows) for step in (0, 1)] for side in (0, 1)]
    return [corner for corner, _ in itertools.groupby(sides[1] + sides[0][::-1])]


# Other kinds of wall, each with about a thousand corners or more, and other kinds of carpet.
for rows, settings in [
    ([(0, min(500, 550 - y)) for y in range(500)], "pattern 39 64"),
    ([(0, min(500, 550 - y)) for y in range(500)], "joins 10"),
    ([(-half, half) for y in range(500) for half in [math.isqrt((y + 1) * (500 - y))]], ""),  # round
    ([(y, y + 120) for y in range(350)], ""),  # a corridor on a slant
    ([(0, 700 + y % 2 * 5) for y in range(700)], ""),  # fluted
    ([(0, 250 + y % 2 * (y // 2)) for y in range(500)], ""),  # a comb whose teeth all differ
]:
    area = sum(right - left for left, right in rows)
    assert order_for(outline_of(rows), settings, seconds=30) * 400 > area

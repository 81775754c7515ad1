#!/usr/bin/env python3
"""Plans rooms that have very many corners. Each has to take under 10 seconds."""
import os
import re
import subprocess


def order_for(corners, settings=""):
    outline = " ".join(f"{x},{y}" for x, y in corners)
    job = f"roll 400\ntrim 5\n{settings}\nroom a {outline}\n"
    report = subprocess.run(
        [os.environ["PROGRAM"]], input=job, stdout=subprocess.PIPE, encoding="utf-8", check=True, timeout=10
    ).stdout
    return int(re.search(r"Order (\d+) cm", report)[1])


# A room of 7 m square, with a slanted wall in steps of 1 cm.
steps = [corner for i in range(600) for corner in [(700 - i, 100 + i), (699 - i, 100 + i)]]
slanted = [(0, 0), (700, 0), *steps, (100, 700), (0, 700)]
assert order_for(slanted) == 1038

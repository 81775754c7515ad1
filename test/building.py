#!/usr/bin/env python3
"""Plans a building of 100 rooms in plain and patterned carpet, and checks the printed tables."""
import itertools
import os
import random
import re
import subprocess

ROLL, TRIM, WALL, SIDE = 400, 5, 12, 10


def make_building():
    """Returns the rooms, the doorways and the forbidden areas, each as (left, top, right, bottom)."""
    rng = random.Random(1)
    xs, ys = ([0, *itertools.accumulate(rng.randint(250, 620) for _ in range(SIDE))] for _ in "xy")
    rooms, doorways, forbidden = [], [], []
    for i, j in itertools.product(range(SIDE), repeat=2):
        left, top, right, bottom = xs[i], ys[j], xs[i + 1] - WALL, ys[j + 1] - WALL
        rooms.append((left, top, right, bottom))
        x, y = left + rng.randint(10, 140), top + rng.randint(10, 140)
        if i + 1 < SIDE:
            doorways.append((right, y, right + WALL, y + 80))
        if j + 1 < SIDE:
            doorways.append((x, bottom, x + 80, bottom + WALL))
        # Between them, these block every straight line, so the floor has to be divided.
        if rng.random() < 0.4:
            forbidden.append((right - 200, bottom - 200, right - 20, bottom - 20))
    return rooms, doorways, forbidden


def rows(pattern, text):
    """Returns the rows that match, with their numbers converted."""
    found = re.findall(pattern.replace("#", r"(\d+)"), text, re.MULTILINE)
    return [[int(cell) if cell.isdigit() else cell for cell in row] for row in found]


def touch(a, b):
    return a[0] <= b[2] and b[0] <= a[2] and a[1] <= b[3] and b[1] <= a[3]


def overlap(a, b):
    return a[0] < b[2] and b[0] < a[2] and a[1] < b[3] and b[1] < a[3]


def check_plan(settings, most_carpet):
    """Returns the report, its pile and its cuts."""
    rooms, doorways, forbidden = make_building()
    job = f"roll {ROLL}\ntrim {TRIM}\n{settings}"
    for keyword, rects in [("room", rooms), ("doorway", doorways), ("forbid", forbidden)]:
        job += "".join(f"{keyword} n{n} {a},{b} {c},{d}\n" for n, (a, b, c, d) in enumerate(rects))
    report = subprocess.run(
        [os.environ["PROGRAM"]], input=job, stdout=subprocess.PIPE, encoding="utf-8", check=True
    ).stdout

    pile = re.search(r"The pile runs (\w+)", report)[1]
    order = int(re.search(r"Order (\d+) cm", report)[1])
    seams = rows(r"^[A-Z]+-[A-Z]+ +#,# to #,# +\d+$", report)
    cuts = rows(r"^([A-Z]+) +# x # +#-# +#-# +#,# to #,#$", report)
    spares = dict(re.findall(r"^(\w+) isn't a full rectangle: .* goes to (.*)\.$", report, re.MULTILINE))
    assert seams and cuts

    for seam, area in itertools.product(seams, doorways + forbidden):
        assert not touch(seam, area), (seam, area)

    blanks = {}
    for name, width, length, left, right, top, bottom, x0, y0, x1, y1 in cuts:
        across, along = (x1 - x0, y1 - y0) if pile in ("up", "down") else (y1 - y0, x1 - x0)
        assert width == right - left == across + 2 * TRIM and right <= ROLL, name
        assert length == bottom - top == along + 2 * TRIM, name
        blanks[name] = (left, top, right, bottom)

    for a, b in itertools.combinations(blanks, 2):
        is_noted = b in spares.get(a, "").split(", ") or a in spares.get(b, "").split(", ")
        assert overlap(blanks[a], blanks[b]) == is_noted, (a, b)

    assert order == max(blank[3] for blank in blanks.values())
    floor = sum((right - left) * (bottom - top) for left, top, right, bottom in rooms + doorways)
    assert floor < order * ROLL < most_carpet * floor, (floor, order)
    return report, pile, cuts


def check_half_drop(across, along, report, pile, cuts):
    shifts = {}
    for name, _, _, left, _, top, _, x0, y0, x1, y1 in cuts:
        x, y = {"down": (x0, y0), "right": (-y1, x0), "up": (-x1, -y1), "left": (y0, -x1)}[pile]
        shifts[name] = (left - x, top - y)

    for a, b in rows(r"^([A-Z]+)-([A-Z]+) ", report):
        columns, rest = divmod(shifts[a][0] - shifts[b][0], across)
        assert rest == 0 == (shifts[a][1] - shifts[b][1] - columns * along // 2) % along, (a, b)

    reached = 0
    for top, bottom in sorted(cut[5:7] for cut in cuts):
        assert top < reached + along if reached else top == 0, top
        reached = max(reached, bottom)


def check_precut(report, cuts, report_without):
    line = re.search(r"^Have the shop cut it into (\d+) lengths: (.*) cm\.\n", report, re.MULTILINE)
    assert report.replace(line[0], "") == report_without

    ends = list(itertools.accumulate(int(length) for length in line[2].split(", ")))
    spans = [cut[5:7] for cut in cuts]
    wide_ends = {cut[6] for cut in cuts if cut[1] > ROLL / 2}
    clear = {end for end in wide_ends if not any(top < end < bottom for top, bottom in spans)}
    assert ends == sorted(clear | {max(bottom for _, bottom in spans)}), ends
    assert len(ends) == int(line[1])


def check_no_cross_seam(report, pile, _):
    for x0, y0, x1, y1 in rows(r"^[A-Z]+-[A-Z]+ +#,# to #,# +\d+$", report):
        assert x0 == x1 if pile in ("up", "down") else y0 == y1, (x0, y0, x1, y1)


plain_report, _, _ = check_plan("", most_carpet=1.25)
precut_report, _, precut_cuts = check_plan("precut\n", most_carpet=1.25)
check_precut(precut_report, precut_cuts, plain_report)
check_no_cross_seam(*check_plan("joins 0\n", most_carpet=1.3))
check_half_drop(40, 64, *check_plan("pattern 40 64 half-drop\n", most_carpet=1.4))

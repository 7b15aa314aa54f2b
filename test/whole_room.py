#!/usr/bin/env python3
"""Packs a room of a million splats with the built program, and checks what it writes with readers
that share no code with it."""
import collections
import itertools
import math
import os
import re

from helpers import decibels_of, pack, read_ply, run, sample

BUDGET = 2_000_000
CELL = 0.0005  # how far a keepsake's splat may move along an axis, in meters


def cell_of(splat):
    return tuple(math.floor(x / CELL) for x in splat[:3])


def mismatch(a, b):
    """Compares the place, the color and the longest axis. It's under 1 if they all agree."""
    return max(*(abs(a[k] - b[k]) / CELL for k in range(3)),
               *(abs(a[k] - b[k]) / 0.014 for k in range(3, 6)),
               abs(max(a[7:10]) - max(b[7:10])) / 0.016)


def check_unpacked(packed, keepsakes):
    """Checks that every splat is valid, and that each keepsake has a splat to itself."""
    run("unpack", packed, "-o", packed + ".ply")
    cells = collections.defaultdict(list)
    for splat in read_ply(packed + ".ply"):
        # Sizes are logarithms and opacity is a logit, so they're valid if they're finite.
        assert all(map(math.isfinite, splat)), splat
        cells[cell_of(splat)].append(splat)
    for original in keepsakes:
        around = itertools.product(*((c - 1, c, c + 1) for c in cell_of(original)))
        near = [splat for cell in around for splat in cells.get(cell, [])]
        found = min(near, key=lambda splat: mismatch(original, splat))
        assert mismatch(original, found) < 1, (original, found)
        cells[cell_of(found)].remove(found)


tour = sample("home", 1_000_000)
regions = tour["keepsakes"]
keepsakes = [splat for splat in read_ply("home/room.ply")
             if any(all(r["low"][k] <= splat[k] <= r["high"][k] for k in (2, 1, 0))
                    for r in regions)]
assert len(keepsakes) > 10_000

report = pack("home/room.ply", tour, BUDGET, "tablet").stdout
assert 0.99 * BUDGET <= os.path.getsize("tablet/room.splats") <= BUDGET
check_unpacked("tablet/room.splats", keepsakes)
for number in range(1, 5):
    decibels = decibels_of(f"tablet/view-{number}.png")
    assert decibels > 40 and f"view-{number}.png: {decibels:.1f} dB" in report, (decibels, report)

refusal = pack("home/room.ply", tour, 1000, "least", code=1).stderr
assert f"for {len(keepsakes):,} splats" in refusal and not os.path.exists("least"), refusal
needed = int(re.search(r"need (\d+) bytes", refusal)[1])
pack("home/room.ply", tour, needed, "least")
assert os.path.getsize("least/room.splats") == needed
check_unpacked("least/room.splats", keepsakes)

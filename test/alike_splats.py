#!/usr/bin/env python3
"""Splats that share one size and opacity are all worth keeping at about the same price. This checks
that the built program still uses its budget on them."""
import re

from helpers import digest, pack, read, read_ply, sample, write_ply


def fill(view, budget):
    """Returns the splats that were kept, the decibels and a digest of the file."""
    report = pack("room.ply", {"viewpoints": [view]}, budget, "tablet").stdout
    file = read("tablet/room.splats")
    assert 0.995 * budget <= len(file) <= budget, report
    kept = int(re.search(r"([\d,]+) of", report)[1].replace(",", ""))
    return kept, float(re.search(r"([\d.]+) dB", report)[1]), digest(file)[:16]


def check_budgets(rows, view, budgets, first_decibels, first_digest):
    """Each larger budget has to buy more splats and a better picture.

    Following the slope is enough to fill the first budget. Its digest guards that file's bytes, so
    that the later searches (see src/filling.stet) leave a file alone when they aren't needed."""
    write_ply("room.ply", rows)
    counts, scores, digests = zip(*(fill(view, budget) for budget in budgets))
    assert (scores[0], digests[0]) == (first_decibels, first_digest), (scores, digests)
    assert list(counts) == sorted(set(counts)) and list(scores) == sorted(scores), (counts, scores)


sample("home", 20_000)
points = [(*row[:6], 2, -9, -9, -9, *row[10:]) for row in read_ply("home/room.ply")]
doorway = {"from": [0.2, 1.5, 1.8], "toward": [0, 1, -2]}
check_budgets(points, doorway, [16_000, 17_000, 18_000], 26.8, "61b124efb1c5eb2a")

mosaic = [(x / 250 - 1, y / 250 + 0.5, -2,
           *[(x * a + y * b) % 64 / 20 - 1.6 for a, b in [(37, 11), (13, 29), (7, 53)]],
           2, -6.2, -6.2, -8.6, 1, 0, 0, 0) for y in range(500) for x in range(500)]
front = {"from": [0, 1.5, 1], "toward": [0, 1.5, -2], "width": 2048, "height": 1536}
check_budgets(mosaic, front, [450_000, 500_000, 600_000, 700_000], 17.9, "b7b2c4df7e82096e")

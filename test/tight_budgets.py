#!/usr/bin/env python3
"""Packs the sample room with the built program into budgets from very tight to ample, and checks
that each is used and that no picture has got worse. whole_room.py checks the decibels that the
program reports against its pictures."""
import os
import re

from helpers import pack, sample

# The decibels of each view, as they were measured. The keepsakes alone need 40,323 bytes, and the
# whole room 1,310,923. If a change makes the pictures better, raise these.
MEASURED = {
    45_000: [20.7, 16.3, 19.5, 25.6],
    60_000: [27.1, 23.3, 27.4, 31.4],
    100_000: [33.1, 31.8, 32.8, 36.3],
    200_000: [38.6, 37.5, 38.6, 41.0],
    400_000: [44.5, 44.0, 45.5, 45.9],
    800_000: [52.9, 52.5, 53.2, 51.9],
}
MOST_LOST_IN_ONE_VIEW = 0.5
MOST_LOST_ON_AVERAGE = 0.2

tour = sample("home", 100_000)
for budget, measured in MEASURED.items():
    report = pack("home/room.ply", tour, budget, "tablet").stdout
    assert 0.995 * budget <= os.path.getsize("tablet/room.splats") <= budget, report
    decibels = [float(number) for number in re.findall(r"([\d.]+) dB", report)]
    assert len(decibels) == len(measured), report
    losses = [before - now for before, now in zip(measured, decibels)]
    assert max(losses) <= MOST_LOST_IN_ONE_VIEW, (measured, report)
    assert sum(losses) / len(losses) <= MOST_LOST_ON_AVERAGE, (measured, report)

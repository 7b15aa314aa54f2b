#!/usr/bin/env python3
"""Packs the sample room with the built program, $PROGRAM, into budgets from very tight to ample,
and checks that each is used and that no picture has got worse. It runs in an empty folder.
whole_room.py checks the decibels that the program reports against its pictures."""
import os
import re
import subprocess

# The decibels of each view, as they were measured. The keepsakes alone need 40,287 bytes, and the
# whole room 1,308,471. If a change makes the pictures better, raise these.
MEASURED = {
    45_000: [20.6, 16.2, 20.8, 27.4],
    60_000: [27.0, 23.2, 28.0, 32.4],
    100_000: [33.2, 31.1, 33.3, 36.0],
    200_000: [38.3, 37.4, 38.6, 40.4],
    400_000: [44.4, 44.1, 45.6, 46.8],
    800_000: [52.9, 51.9, 53.0, 52.2],
}
MOST_LOST_IN_ONE_VIEW = 0.5
MOST_LOST_ON_AVERAGE = 0.2


def run(*arguments):
    done = subprocess.run([os.environ["PROGRAM"], *arguments], capture_output=True, text=True)
    assert done.returncode == 0, (arguments, done.returncode, done.stderr)
    return done.stdout


run("sample", "-o", "home", "--splats", "100000")
for budget, measured in MEASURED.items():
    report = run("pack", "home/room.ply", "-t", "home/tour.json", "-b", str(budget), "-o", "tablet")
    assert 0.995 * budget <= os.path.getsize("tablet/room.splats") <= budget, report
    decibels = [float(number) for number in re.findall(r"([\d.]+) dB", report)]
    assert len(decibels) == len(measured), report
    losses = [before - now for before, now in zip(measured, decibels)]
    assert max(losses) <= MOST_LOST_IN_ONE_VIEW, (measured, report)
    assert sum(losses) / len(losses) <= MOST_LOST_ON_AVERAGE, (measured, report)

#!/usr/bin/env python3
"""Splats that share one size and opacity are all worth keeping at about the same price. This checks
that the built program, $PROGRAM, still uses its budget on them. It runs in an empty folder."""
import hashlib
import json
import os
import re
import struct
import subprocess

NAMES = "x y z f_dc_0 f_dc_1 f_dc_2 opacity scale_0 scale_1 scale_2 rot_0 rot_1 rot_2 rot_3"


def run(*arguments):
    done = subprocess.run([os.environ["PROGRAM"], *arguments], capture_output=True, text=True)
    assert done.returncode == 0, (arguments, done.returncode, done.stderr)
    return done.stdout


def read(path):
    with open(path, "rb") as file:
        return file.read()


def write_room(rows, view):
    header = ["ply", "format binary_little_endian 1.0", f"element vertex {len(rows)}",
              *(f"property float {name}" for name in NAMES.split()), "end_header\n"]
    with open("room.ply", "wb") as file:
        file.write("\n".join(header).encode() + b"".join(struct.pack("<14f", *row) for row in rows))
    with open("tour.json", "w") as file:
        json.dump({"viewpoints": [view]}, file)


def pack(budget):
    """Returns the splats that were kept, the decibels and a digest of the file."""
    report = run("pack", "room.ply", "-t", "tour.json", "-b", str(budget), "-o", "tablet")
    file = read("tablet/room.splats")
    assert 0.995 * budget <= len(file) <= budget, report
    kept = int(re.search(r"([\d,]+) of", report)[1].replace(",", ""))
    return kept, float(re.search(r"([\d.]+) dB", report)[1]), hashlib.sha256(file).hexdigest()[:16]


def check_budgets(budgets, first_decibels, first_digest):
    """Each larger budget has to buy more splats and a better picture."""
    counts, scores, digests = zip(*map(pack, budgets))
    assert (scores[0], digests[0]) == (first_decibels, first_digest), (scores, digests)
    assert list(counts) == sorted(set(counts)) and list(scores) == sorted(scores), (counts, scores)


run("sample", "-o", "home", "--splats", "20000")
sample = struct.iter_unpack("<14f", read("home/room.ply").split(b"end_header\n", 1)[1])
points = [(*row[:6], 2, -9, -9, -9, *row[10:]) for row in sample]
write_room(points, {"from": [0.2, 1.5, 1.8], "toward": [0, 1, -2]})
check_budgets([16_000, 17_000, 18_000], 26.8, "61b124efb1c5eb2a")

mosaic = [(x / 250 - 1, y / 250 + 0.5, -2,
           *[(x * a + y * b) % 64 / 20 - 1.6 for a, b in [(37, 11), (13, 29), (7, 53)]],
           2, -6.2, -6.2, -8.6, 1, 0, 0, 0) for y in range(500) for x in range(500)]
write_room(mosaic, {"from": [0, 1.5, 1], "toward": [0, 1.5, -2], "width": 2048, "height": 1536})
check_budgets([450_000, 500_000, 600_000, 700_000], 17.9, "b7b2c4df7e82096e")

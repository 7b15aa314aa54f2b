#!/usr/bin/env python3
"""Packs a room of a million splats with the built program, $PROGRAM, and checks what it writes
with readers that share no code with it. It runs in an empty folder."""
import collections
import itertools
import json
import math
import os
import re
import struct
import subprocess
import zlib

BUDGET = 2_000_000
CELL = 0.0005  # how far a keepsake's splat may move along an axis, in meters


def run(*arguments, code=0):
    done = subprocess.run([os.environ["PROGRAM"], *arguments], capture_output=True, text=True)
    assert done.returncode == code, (arguments, done.returncode, done.stderr)
    return done


def pack(budget, folder, code=0):
    return run("pack", "home/room.ply", "-t", "home/tour.json", "-b", str(budget), "-o", folder,
               code=code)


def read(path):
    with open(path, "rb") as file:
        return file.read()


def read_splats(path):
    return struct.iter_unpack("<14f", read(path).split(b"end_header\n", 1)[1])


def read_png_rows(path):
    file, at, chunks = read(path), 8, collections.defaultdict(bytes)
    while at < len(file):
        (size,) = struct.unpack_from(">I", file, at)
        chunk = file[at + 4:at + 8 + size]
        assert struct.unpack_from(">I", file, at + 8 + size) == (zlib.crc32(chunk),)
        chunks[chunk[:4]] += chunk[4:]
        at += 12 + size
    width, height = struct.unpack_from(">II", chunks[b"IHDR"])
    rows, step = zlib.decompress(chunks[b"IDAT"]), 1 + 3 * width
    assert len(rows) == height * step
    return [rows[y * step + 1:(y + 1) * step] for y in range(height)]


def cell_of(splat):
    return tuple(math.floor(x / CELL) for x in splat[:3])


def mismatch(a, b):
    """Compares the place, the color and the longest axis. It's under 1 if they all agree."""
    return max(*(abs(a[k] - b[k]) / CELL for k in range(3)),
               *(abs(a[k] - b[k]) / 0.014 for k in range(3, 6)),
               abs(max(a[7:10]) - max(b[7:10])) / 0.016)


def check_unpacked(packed, keepsakes):
    """Checks that every splat is valid, and that each keepsake has a splat to itself."""
    run("unpack", packed, "-o", packed + ".ply")
    cells = collections.defaultdict(list)
    for splat in read_splats(packed + ".ply"):
        # Sizes are logarithms and opacity is a logit, so they're valid if they're finite.
        assert all(map(math.isfinite, splat)), splat
        cells[cell_of(splat)].append(splat)
    for wanted in keepsakes:
        around = itertools.product(*((c - 1, c, c + 1) for c in cell_of(wanted)))
        near = [splat for cell in around for splat in cells.get(cell, [])]
        found = min(near, key=lambda splat: mismatch(wanted, splat))
        assert mismatch(wanted, found) < 1, (wanted, found)
        cells[cell_of(found)].remove(found)


run("sample", "-o", "home", "--splats", "1000000")
regions = json.loads(read("home/tour.json"))["keepsakes"]
keepsakes = [splat for splat in read_splats("home/room.ply")
             if any(all(r["low"][k] <= splat[k] <= r["high"][k] for k in (2, 1, 0)) for r in regions)]
assert len(keepsakes) > 10_000

report = pack(BUDGET, "tablet").stdout
assert 0.99 * BUDGET <= os.path.getsize("tablet/room.splats") <= BUDGET
check_unpacked("tablet/room.splats", keepsakes)
for number in range(1, 5):
    rows = read_png_rows(f"tablet/view-{number}.png")
    third = len(rows[0]) // 3
    error = sum((a - b) ** 2 for row in rows for a, b in zip(row[:third], row[third:]))
    decibels = 10 * math.log10(255 ** 2 * third * len(rows) / error)
    assert decibels > 40 and f"view-{number}.png: {decibels:.1f} dB" in report, (decibels, report)

refusal = pack(1000, "least", code=1).stderr
assert f"for {len(keepsakes):,} splats" in refusal and not os.path.exists("least"), refusal
needed = int(re.search(r"need (\d+) bytes", refusal)[1])
pack(needed, "least")
assert os.path.getsize("least/room.splats") == needed
check_unpacked("least/room.splats", keepsakes)

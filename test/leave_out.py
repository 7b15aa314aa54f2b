#!/usr/bin/env python3
"""Leaves boxes out with the built program, and checks the result against a capture that never had
their splats."""
import struct

from helpers import digest, files_in, pack, read_ply, sample, write_ply

WALK = {"path": [[-1.5, 1.5, 1], [1.5, 1.5, 1]], "step": 2, "pixels": 48}
BOXES = [{"name": "the table", "low": [-0.6, 0.1, -0.4], "high": [0.6, 0.6, 0.4]},
         {"name": "the rug", "low": [-1.4, 0.03, -1], "high": [1.4, 0.45, 1.1]},
         {"name": "the bookcase", "low": [2, 0.05, -1.3], "high": [2.45, 2, 0.5]}]


def rows_inside(box, rows):
    x0, y0, z0, x1, y1, z1 = struct.unpack("6f", struct.pack("6f", *box["low"], *box["high"]))
    return {i for i, (x, y, z, *_) in enumerate(rows)
            if x0 <= x <= x1 and y0 <= y <= y1 and z0 <= z <= z1}


# This digest guards every byte of the lines, the packed file and the pictures, for a tour with
# viewpoints, keepsakes and a walk. No boxes, an empty list and a box with nothing in it all have to
# give it. Change it only when packing, drawing or a line is meant to change.
NOTHING_LEFT_OUT = "391c18d29246392ad5aadbb07244cda6e8721933fd8097e79fffe41acecd6685"

tour = {**sample("small", 2000), "walks": [WALK]}
shed = {"name": "the shed", "low": [20, 0, 20], "high": [22, 2, 22]}
for more in [{}, {"leave_out": []}, {"leave_out": [shed]}]:
    report = pack("small/room.ply", {**tour, **more}, "8KB", "same", may_warn=True).stdout
    found = digest(report.encode(), *files_in("same").values())
    assert found == NOTHING_LEFT_OUT, found

tour = {**sample("home", 300_000), "walks": [WALK]}
rows = list(read_ply("home/room.ply"))
insides = [rows_inside(box, rows) for box in BOXES]
assert len(insides[0]) == 3509 and insides[0] & insides[1]
rest = [rows[i] for i in sorted(set(range(300_000)).difference(*insides))]
write_ply("rest.ply", rest)
box_lines = [f"{box['name']}: {len(inside):,} splats left out"
             for box, inside in zip(BOXES, insides)]

for budget, code, file_count in [("1KB", 1, 0), ("200KB", 0, 6), ("20MB", 0, 6)]:
    got = pack("home/room.ply", {**tour, "leave_out": BOXES}, budget, "got", code=code)
    expected = pack("rest.ply", tour, budget, "expected", code=code)
    assert got.stderr == expected.stderr, got
    assert files_in("got") == files_in("expected") and len(files_in("got")) == file_count, budget
    lines = expected.stdout.replace(f"of {len(rest):,} splats", "of 300,000 splats").splitlines()
    assert got.stdout.splitlines() == lines[:2] + box_lines + lines[2:], got.stdout

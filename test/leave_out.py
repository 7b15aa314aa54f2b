#!/usr/bin/env python3
"""Leaves boxes out with the built program, $PROGRAM, and checks the result against a capture that
never had their splats. It runs in an empty folder."""
import hashlib
import json
import os
import pathlib
import struct
import subprocess

ROW = 56  # bytes for each splat of the sample
WALK = {"path": [[-1.5, 1.5, 1], [1.5, 1.5, 1]], "step": 2, "pixels": 48}
BOXES = [{"name": "the table", "low": [-0.6, 0.1, -0.4], "high": [0.6, 0.6, 0.4]},
         {"name": "the rug", "low": [-1.4, 0.03, -1], "high": [1.4, 0.45, 1.1]},
         {"name": "the bookcase", "low": [2, 0.05, -1.3], "high": [2.45, 2, 0.5]}]


def run(*arguments):
    return subprocess.run([os.environ["PROGRAM"], *arguments], capture_output=True, text=True)


def sample(folder, count):
    assert run("sample", "-o", folder, "--splats", str(count)).returncode == 0
    return {**json.loads(pathlib.Path(folder, "tour.json").read_text()), "walks": [WALK]}


def pack(capture, tour, budget, folder):
    """Returns how the command ended, and the files that it wrote."""
    pathlib.Path("tour.json").write_text(json.dumps(tour))
    done = run("pack", capture, "-t", "tour.json", "-b", budget, "-o", folder)
    return done, {path.name: path.read_bytes() for path in sorted(pathlib.Path(folder).glob("*"))}


def rows_inside(box, rows):
    x0, y0, z0, x1, y1, z1 = struct.unpack("6f", struct.pack("6f", *box["low"], *box["high"]))
    return {i for i, (x, y, z) in enumerate(struct.iter_unpack("<3f44x", rows))
            if x0 <= x <= x1 and y0 <= y <= y1 and z0 <= z <= z1}


# With nothing to leave out, the lines and the files are what they were before there was leave_out.
tour = sample("small", 2000)
shed = {"name": "the shed", "low": [20, 0, 20], "high": [22, 2, 22]}
for more in [{}, {"leave_out": []}, {"leave_out": [shed]}]:
    done, files = pack("small/room.ply", {**tour, **more}, "8KB", "same")
    digest = hashlib.sha256(done.stdout.encode() + b"".join(files.values())).hexdigest()
    assert digest == "391c18d29246392ad5aadbb07244cda6e8721933fd8097e79fffe41acecd6685", digest

tour = sample("home", 300_000)
header, rows = pathlib.Path("home/room.ply").read_bytes().split(b"end_header\n", 1)
insides = [rows_inside(box, rows) for box in BOXES]
assert len(insides[0]) == 3509 and insides[0] & insides[1]
rest = sorted(set(range(300_000)).difference(*insides))
pathlib.Path("rest.ply").write_bytes(header.replace(b"300000", b"%d" % len(rest)) + b"end_header\n"
                                     + b"".join(rows[i * ROW:(i + 1) * ROW] for i in rest))
box_lines = [f"{box['name']}: {len(inside):,} splats left out" for box, inside in zip(BOXES, insides)]

for budget, code, file_count in [("1KB", 1, 0), ("200KB", 0, 6), ("20MB", 0, 6)]:
    got, got_files = pack("home/room.ply", {**tour, "leave_out": BOXES}, budget, "got")
    wanted, wanted_files = pack("rest.ply", tour, budget, "wanted")
    assert got.returncode == wanted.returncode == code and got.stderr == wanted.stderr, got
    assert got_files == wanted_files and len(got_files) == file_count, budget
    lines = wanted.stdout.replace(f"of {len(rest):,} splats", "of 300,000 splats").splitlines()
    assert got.stdout.splitlines() == lines[:2] + box_lines + lines[2:], got.stdout

#!/usr/bin/env python3
"""Packs walks with the built program, $PROGRAM, and checks them against the same looks typed as
viewpoints. It runs in an empty folder."""
import hashlib
import json
import math
import os
import pathlib
import re
import struct
import subprocess
import zlib

WAYS = ["ahead", "right", "behind", "left", "up", "down"]
PATH = [[-1.5, 1.5, 1.25], [1.5, 1.5, 1.25], [1.5, 1.5, -0.75]]

# That path's stops, each as its x, its z and the way ahead.
EAST, NORTH = (1, 0, 0), (0, 0, -1)
STOPS = [(-1.5, 1.25, EAST), (-0.5, 1.25, EAST), (0.5, 1.25, EAST),
         (1.5, 1.25, NORTH), (1.5, 0.25, NORTH), (1.5, -0.75, NORTH)]


def run(*arguments):
    done = subprocess.run([os.environ["PROGRAM"], *arguments], capture_output=True, text=True)
    assert done.returncode == 0 and done.stderr == "", (arguments, done.returncode, done.stderr)
    return done.stdout


def pack(room, budget, folder, **tour):
    pathlib.Path("tour.json").write_text(json.dumps(tour))
    return run("pack", f"{room}/room.ply", "-t", "tour.json", "-b", budget, "-o", folder)


def read(path):
    return pathlib.Path(path).read_bytes()


def typed_looks(x, z, ahead, pixels):
    behind, right, up = (-ahead[0], 0, -ahead[2]), (-ahead[2], 0, ahead[0]), (0, 1, 0)
    left, down = (-right[0], 0, -right[2]), (0, -1, 0)
    aims = [(ahead, up), (right, up), (behind, up), (left, up), (up, behind), (down, ahead)]
    return [{"from": [x, 1.5, z], "toward": [x + dx, 1.5 + dy, z + dz], "up": top,
             "degrees": 90, "width": pixels, "height": pixels} for (dx, dy, dz), top in aims]


def squared_error(path, pixels):
    """Compares the first two panes of a picture that's small enough to have one IDAT chunk."""
    file = read(path)
    (size,) = struct.unpack_from(">I", file, 33)
    rows, pane = zlib.decompress(file[41:41 + size]), 3 * pixels
    return sum((rows[at + k] - rows[at + pane + k]) ** 2
               for at in range(1, len(rows), 1 + 3 * pane) for k in range(pane))


# A tour with no walks gives the bytes that it gave before there were walks.
run("sample", "-o", "small", "--splats", "2000")
run("pack", "small/room.ply", "-t", "small/tour.json", "-b", "8KB", "-o", "small")
names = ["tour.json", "room.splats", "view-1.png", "view-2.png", "view-3.png", "view-4.png"]
digest = hashlib.sha256(b"".join(read(f"small/{name}") for name in names)).hexdigest()
assert digest == "fbdffa2d3a1c02a3d142e065122a4791d450adf2bade5e44586ee6827e4583dd", digest

# A walk packs as its stops' looks do, so the looks halfway have no say.
run("sample", "-o", "home", "--splats", "30000")
own = json.loads(read("home/tour.json"))["viewpoints"][:1]
pack("home", "60KB", "walked", viewpoints=own, walks=[{"path": PATH, "pixels": 128}])
pack("home", "60KB", "typed",
     viewpoints=own + [look for stop in STOPS for look in typed_looks(*stop, 128)])
assert read("walked/room.splats") == read("typed/room.splats")

# The line and the picture are those of the worst look, when every one is typed too. The whole room
# is a keepsake, so that the typed looks don't change its file.
places = []
for i, (x, z, ahead) in enumerate(STOPS):
    places.append((f"at stop {i + 1}", (x, z, ahead)))
    for next_x, next_z, _ in STOPS[i + 1:i + 2]:
        halfway = ((x + next_x) / 2, (z + next_z) / 2, ahead)
        places.append((f"between stops {i + 1} and {i + 2}", halfway))
everything = [{"name": "all", "low": [-99] * 3, "high": [99] * 3}]
looks = [look for _, place in places for look in typed_looks(*place, 48)]
report = pack("home", "9MB", "all", viewpoints=looks, walks=[{"path": PATH, "pixels": 48}],
              keepsakes=everything)
errors = [squared_error(f"all/view-{i + 1}.png", 48) for i in range(len(looks))]
worst = errors.index(max(errors))
decibels = 10 * math.log10(255 ** 2 * 3 * 48 * 48 / errors[worst])
assert report.endswith(f"walk-1.png: 6 stops, at worst {decibels:.1f} dB, "
                       f"{places[worst // 6][0]} looking {WAYS[worst % 6]}\n"), (worst, report)
assert read("all/walk-1.png") == read(f"all/view-{worst + 1}.png")

# This is the most stops that a tour can have.
report = pack("small", "8KB", "long", walks=[{"path": PATH[:2], "step": 3 / 499, "pixels": 16}])
assert re.search(r"walk-1.png: 500 stops, at worst [\d.]+ dB", report), report
assert sorted(os.listdir("long")) == ["room.splats", "walk-1.png"]

#!/usr/bin/env python3
"""Packs walks with the built program, and checks them against their looks typed as viewpoints."""
import os
import re

from helpers import decibels_of, digest, pack, read, run, sample

WAYS = ["ahead", "right", "behind", "left", "up", "down"]
PATH = [[-1.5, 1.5, 1.25], [1.5, 1.5, 1.25], [1.5, 1.5, -0.75]]

# That path's stops, each as its x, its z and the way ahead.
EAST, NORTH = (1, 0, 0), (0, 0, -1)
STOPS = [(-1.5, 1.25, EAST), (-0.5, 1.25, EAST), (0.5, 1.25, EAST),
         (1.5, 1.25, NORTH), (1.5, 0.25, NORTH), (1.5, -0.75, NORTH)]


def typed_looks(x, z, ahead, pixels):
    behind, right, up = (-ahead[0], 0, -ahead[2]), (-ahead[2], 0, ahead[0]), (0, 1, 0)
    left, down = (-right[0], 0, -right[2]), (0, -1, 0)
    aims = [(ahead, up), (right, up), (behind, up), (left, up), (up, behind), (down, ahead)]
    return [{"from": [x, 1.5, z], "toward": [x + dx, 1.5 + dy, z + dz], "up": top,
             "degrees": 90, "width": pixels, "height": pixels} for (dx, dy, dz), top in aims]


# This digest guards every byte of the sample's tour.json, and of the packed file and pictures that
# it gives. That tour has no walks, so a change that's only meant for walks must leave it as it is.
WITHOUT_WALKS = "fbdffa2d3a1c02a3d142e065122a4791d450adf2bade5e44586ee6827e4583dd"

sample("small", 2000)
run("pack", "small/room.ply", "-t", "small/tour.json", "-b", "8KB", "-o", "small")
names = ["tour.json", "room.splats", "view-1.png", "view-2.png", "view-3.png", "view-4.png"]
found = digest(*(read(f"small/{name}") for name in names))
assert found == WITHOUT_WALKS, found

# A walk packs as its stops' looks do, so the looks halfway have no say.
own = sample("home", 30_000)["viewpoints"][:1]
walked = {"viewpoints": own, "walks": [{"path": PATH, "pixels": 128}]}
typed = {"viewpoints": own + [look for stop in STOPS for look in typed_looks(*stop, 128)]}
pack("home/room.ply", walked, "60KB", "walked")
pack("home/room.ply", typed, "60KB", "typed")
assert read("walked/room.splats") == read("typed/room.splats")

# The line and the picture are those of the worst look, when every one is typed too. The whole room
# is a keepsake, so that the typed looks don't change its file.
places = []
for i, (x, z, ahead) in enumerate(STOPS):
    places.append((f"at stop {i + 1}", (x, z, ahead)))
    for next_x, next_z, _ in STOPS[i + 1:i + 2]:
        halfway = ((x + next_x) / 2, (z + next_z) / 2, ahead)
        places.append((f"between stops {i + 1} and {i + 2}", halfway))
everything = [{"name": "all", "low": [-99] * 3, "high": [99] * 3}]
looks = [look for _, place in places for look in typed_looks(*place, 48)]
tour = {"viewpoints": looks, "walks": [{"path": PATH, "pixels": 48}], "keepsakes": everything}
report = pack("home/room.ply", tour, "9MB", "all").stdout
scores = [decibels_of(f"all/view-{i + 1}.png") for i in range(len(looks))]
worst = scores.index(min(scores))
assert report.endswith(f"walk-1.png: 6 stops, at worst {scores[worst]:.1f} dB, "
                       f"{places[worst // 6][0]} looking {WAYS[worst % 6]}\n"), (worst, report)
assert read("all/walk-1.png") == read(f"all/view-{worst + 1}.png")

# This is the most stops that a tour can have.
tour = {"walks": [{"path": PATH[:2], "step": 3 / 499, "pixels": 16}]}
report = pack("small/room.ply", tour, "8KB", "long").stdout
assert re.search(r"walk-1.png: 500 stops, at worst [\d.]+ dB", report), report
assert sorted(os.listdir("long")) == ["room.splats", "walk-1.png"]

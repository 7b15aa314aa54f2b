#!/usr/bin/env python3
"""Packs with the built program into real pipes that close early, and checks that it saves the same
files as when its output is read."""
import subprocess

from helpers import PROGRAM, files_in, pack_arguments, sample

# The empty region puts a warning between the first lines.
tour = sample("home", 50_000)
tour["keepsakes"].insert(1, {"name": "the attic", "low": [0, 50, 0], "high": [1, 51, 1]})


def command(folder, budget="200KB"):
    return [PROGRAM, *pack_arguments("home/room.ply", tour, budget, folder)]


def both_streams(arguments):
    done = subprocess.run(arguments, stdout=subprocess.PIPE, stderr=subprocess.STDOUT, text=True)
    return done.returncode, [line.split(":")[0] for line in done.stdout.splitlines()]


first_lines = ["the painting", "splatpack", "the clock"]
names = ["room.splats", "view-1.png", "view-2.png", "view-3.png", "view-4.png"]
assert both_streams(command("whole")) == (0, first_lines + names)
assert both_streams(command("refused", budget="0")) == (1, first_lines + ["splatpack"])
whole = files_in("whole")
assert sorted(whole) == names

# This is `| head -n COUNT`, and then `2>&1 | head -n COUNT`.
for errors in (subprocess.DEVNULL, subprocess.STDOUT):
    for count in range(7):
        folder = f"head{errors}-{count}"
        with subprocess.Popen(command(folder), stdout=subprocess.PIPE, stderr=errors) as process:
            for _ in range(count):
                process.stdout.readline()
            process.stdout.close()
        assert files_in(folder) == whole, (errors, count, sorted(files_in(folder)))

# Output that's lost to a full disk isn't a success.
with open("/dev/full", "wb") as full:
    done = subprocess.run(command("full"), stdout=full, stderr=subprocess.PIPE, text=True)
assert done.returncode == 101 and "couldn't write its standard output" in done.stderr, done
assert files_in("full") == whole

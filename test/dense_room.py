#!/usr/bin/env python3
"""Identical splats take almost no bytes. This checks that the built program, $PROGRAM, reads back
its own file of them, fills a smaller budget without padding, and refuses a forged file that would
fill memory. It runs in an empty folder."""
import json
import os
import struct
import subprocess
import zlib

COUNT = 70 * 16_384  # six streams more than a file of any size may have
NAMES = "x y z f_dc_0 f_dc_1 f_dc_2 opacity scale_0 scale_1 scale_2 rot_0 rot_1 rot_2 rot_3"


def run(*arguments, code=0):
    done = subprocess.run([os.environ["PROGRAM"], *arguments], capture_output=True, text=True)
    assert done.returncode == code, (arguments, done.returncode, done.stderr)
    return done


def write(path, contents):
    with open(path, "wb") as file:
        file.write(contents)


def varint(n):
    return bytes([n]) if n < 128 else bytes([n % 128 + 128]) + varint(n // 128)


def field_end(file, at):
    """Returns the end of the varint at `at`, and of as many bytes as it says."""
    size = shift = 0
    while file[at] >= 128:
        size, shift, at = size + ((file[at] - 128) << shift), shift + 7, at + 1
    return at + 1 + size + (file[at] << shift)


header = ["ply", "format binary_little_endian 1.0", f"element vertex {COUNT}",
          *(f"property float {name}" for name in NAMES.split()), "end_header\n"]
row = struct.pack("<14f", 0, 0, 0, 0, 0, 0, 0, -4, -4, -4, 1, 0, 0, 0)
write("room.ply", "\n".join(header).encode() + row * COUNT)
view = {"from": [0, 0, 2], "toward": [0, 0, 3], "width": 16, "height": 16}
write("tour.json", json.dumps({"viewpoints": [view]}).encode())

report = run("pack", "room.ply", "-t", "tour.json", "-b", "100MB", "-o", "out").stdout
assert f"{COUNT:,} of {COUNT:,} splats" in report, report
with open("out/room.splats", "rb") as packed:
    file = packed.read()
assert len(file) == 6 * 16_384 + 4, len(file)
run("unpack", "out/room.splats", "-o", "back.ply")
assert os.path.getsize("back.ply") == os.path.getsize("room.ply")

# Padding grows by 16,384 bytes at a time, so it's the splats that have to fill this budget.
run("pack", "room.ply", "-t", "tour.json", "-b", "60KB", "-o", "tight")
with open("tight/room.splats", "rb") as packed:
    tight = packed.read()
at = field_end(tight, 17) + 2
assert tight[at - 2] == 0  # There are no keepsakes, and the next byte counts the other streams.
for _ in range(tight[at - 1]):
    at = field_end(tight, at)
assert at + 4 == len(tight) and 59_700 <= len(tight) <= 60_000, (at, len(tight))

# The forged file has the first stream 200 times: three million splats in some 30 KB.
sections = field_end(file, 17)
assert file[sections:sections + 2] == bytes([0, 70])
stream = file[sections + 2:field_end(file, sections + 2)]
body = file[:sections + 1] + varint(200) + stream * 200
write("forged.splats", body + struct.pack("<I", zlib.crc32(body)))
refusal = run("unpack", "forged.splats", "-o", "forged.ply", code=2).stderr
assert "more splats than a file of its size may hold" in refusal, refusal
assert not os.path.exists("forged.ply")

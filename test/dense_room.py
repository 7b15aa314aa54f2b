#!/usr/bin/env python3
"""Identical splats take almost no bytes. This checks that the built program reads back its own file
of them, fills a smaller budget without padding, and refuses a forged file that would fill
memory."""
import os
import struct
import zlib

from helpers import pack, read, run, write, write_ply

COUNT = 70 * 16_384  # six streams more than a file of any size may have


def varint(n):
    return bytes([n]) if n < 128 else bytes([n % 128 + 128]) + varint(n // 128)


def field_end(file, at):
    """Returns the end of the varint at `at`, and of as many bytes as it says."""
    size = shift = 0
    while file[at] >= 128:
        size, shift, at = size + ((file[at] - 128) << shift), shift + 7, at + 1
    return at + 1 + size + (file[at] << shift)


write_ply("room.ply", [(0, 0, 0, 0, 0, 0, 0, -4, -4, -4, 1, 0, 0, 0)] * COUNT)

# It faces away from the splats, which saves drawing them, and so gets a warning.
tour = {"viewpoints": [{"from": [0, 0, 2], "toward": [0, 0, 3], "width": 16, "height": 16}]}

report = pack("room.ply", tour, "100MB", "out", may_warn=True).stdout
assert f"{COUNT:,} of {COUNT:,} splats" in report, report
file = read("out/room.splats")
assert len(file) == 6 * 16_384 + 4, len(file)
run("unpack", "out/room.splats", "-o", "back.ply")
assert os.path.getsize("back.ply") == os.path.getsize("room.ply")

# Padding grows by 16,384 bytes at a time, so it's the splats that have to fill this budget.
pack("room.ply", tour, "60KB", "tight", may_warn=True)
tight = read("tight/room.splats")
at = field_end(tight, 17) + 2
assert tight[at - 2] == 0  # There are no keepsakes, and the next byte counts the other streams.
for _ in range(tight[at - 1]):
    at = field_end(tight, at)
assert at + 4 == len(tight) and 59_700 <= len(tight) <= 60_000, (at, len(tight))

# The forged file has the first stream 200 times: three million splats in some 30 KB.
sections = field_end(file, 17)
assert file[sections:sections + 2] == bytes([0, 70])
stream = file[sections + 2:field_end(file, sections + 2)]
body = file[:sections + 1] + varint(200) + stream * 200
write("forged.splats", body + struct.pack("<I", zlib.crc32(body)))
refusal = run("unpack", "forged.splats", "-o", "forged.ply", code=2).stderr
assert "more splats than a file of its size may hold" in refusal, refusal
assert not os.path.exists("forged.ply")

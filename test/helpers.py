"""What the scripts here share. Each runs in an empty folder, with the built program in $PROGRAM.

The readers and the writer follow the PLY and PNG formats, and share no code with the program."""
import collections
import hashlib
import json
import math
import os
import pathlib
import struct
import subprocess
import zlib

PROGRAM = os.environ["PROGRAM"]
PROPERTIES = "x y z f_dc_0 f_dc_1 f_dc_2 opacity scale_0 scale_1 scale_2 rot_0 rot_1 rot_2 rot_3"
ROW = struct.Struct("<14f")


def run(*arguments, code=0, may_warn=False):
    """Runs the program, which has to exit with `code`. Returns it, with its stdout and stderr."""
    done = subprocess.run([PROGRAM, *map(str, arguments)], capture_output=True, text=True)
    assert done.returncode == code and (code != 0 or may_warn or done.stderr == ""), done
    return done


def sample(folder, splats):
    """Makes a sample room in the folder, and returns its tour."""
    run("sample", "-o", folder, "--splats", splats)
    return json.loads(read(f"{folder}/tour.json"))


def pack_arguments(capture, tour, budget, folder):
    """Saves the tour, and returns the command line that packs with it."""
    write("tour.json", json.dumps(tour).encode())
    return ["pack", capture, "-t", "tour.json", "-b", str(budget), "-o", folder]


def pack(capture, tour, budget, folder, **expected):
    return run(*pack_arguments(capture, tour, budget, folder), **expected)


def read(path):
    return pathlib.Path(path).read_bytes()


def write(path, contents):
    pathlib.Path(path).write_bytes(contents)


def files_in(folder):
    """Returns each file's bytes, in order of name. A folder that's missing has none."""
    return {path.name: read(path) for path in sorted(pathlib.Path(folder).glob("*"))}


def digest(*parts):
    return hashlib.sha256(b"".join(parts)).hexdigest()


def read_ply(path):
    """Yields a row of PROPERTIES for each splat of a PLY that the program wrote."""
    return ROW.iter_unpack(read(path).split(b"end_header\n", 1)[1])


def write_ply(path, rows):
    header = ["ply", "format binary_little_endian 1.0", f"element vertex {len(rows)}",
              *(f"property float {name}" for name in PROPERTIES.split()), "end_header\n"]
    write(path, "\n".join(header).encode() + b"".join(ROW.pack(*row) for row in rows))


def read_png(path):
    """Returns the bytes of each row of an unfiltered RGB picture, and checks its checksums."""
    file, at, chunks = read(path), 8, collections.defaultdict(bytes)
    while at < len(file):
        (size,) = struct.unpack_from(">I", file, at)
        chunk = file[at + 4:at + 8 + size]
        assert struct.unpack_from(">I", file, at + 8 + size) == (zlib.crc32(chunk),)
        chunks[chunk[:4]] += chunk[4:]
        at += 12 + size
    width, height = struct.unpack_from(">II", chunks[b"IHDR"])
    rows, step = zlib.decompress(chunks[b"IDAT"]), 1 + 3 * width
    assert len(rows) == height * step
    return [rows[y * step + 1:(y + 1) * step] for y in range(height)]


def decibels_of(path):
    """Scores the second of a comparison picture's three panes against the first."""
    rows = read_png(path)
    pane = len(rows[0]) // 3
    error = sum((a - b) ** 2 for row in rows for a, b in zip(row[:pane], row[pane:]))
    return 10 * math.log10(255 ** 2 * pane * len(rows) / error) if error else math.inf

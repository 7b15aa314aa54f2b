# splatpack

Shrinks a captured room of Gaussian splats to a size that you choose, so that it fits on a tablet.
It draws the room from your viewpoints to find what matters, merges or drops the splats that matter
least, and rounds the rest. Splats in a keepsake region are never dropped or merged.

## Try it

    stet build -o tmp/splatpack
    cd tmp
    ./splatpack sample --out home
    ./splatpack pack home/room.ply --tour home/tour.json --budget 600KB --out tablet
    ./splatpack unpack tablet/room.splats --out unpacked.ply

`sample` makes up a sitting room of 17 MB, and `pack` prints:

    the painting: 7,031 splats protected
    the clock: 2,699 splats protected
    room.splats: 106,751 of 300,000 splats, in 598,678 of 600,000 bytes
    view-1.png: 41.6 dB
    view-2.png: 41.3 dB
    view-3.png: 42.5 dB
    view-4.png: 43.7 dB

Each picture in tablet/ has the original, the packed room, and their difference made four times as
bright. The decibels are PSNR, and above about 40 the two are hard to tell apart. `unpack` turns the
packed file back into a PLY for a splat viewer. Its format is described in src/scene.stet.

If the keepsakes alone don't fit, `pack` writes nothing, says how many bytes they need, and exits
with 1. A bad option or file exits with 2.

## Your own room

A capture is the binary PLY that Gaussian splat trainers write. Only each splat's base color is
kept, so shine that changes with the angle is lost, in keepsakes and in the pictures too. A tour is
a JSON file, in the capture's own coordinates:

```json
{
  "viewpoints": [
    {"from": [0.2, 1.5, 1.8], "toward": [0, 1, -2]},
    {"from": [-1.7, 1.5, 1.3], "toward": [2, 0.9, -0.9], "degrees": 60, "width": 1280, "height": 800}
  ],
  "keepsakes": [{"name": "the clock", "low": [1.4, 1.55, -1.95], "high": [1.9, 2.05, -1.85]}]
}
```

A view is 70 degrees wide and 640 by 480 pixels unless you say otherwise. If it's upside down, add
`"up": [0, -1, 0]`. Look at every part of the room that you care about, at about the tablet's
resolution, since what no viewpoint sees is the first to go. A keepsake is a box between two corners.

On four cores, with four viewpoints, a million splats take about 3 seconds and 500 MB of memory, and
five million take 15 to 25 seconds and 3 GB.

## How sure is it?

**Proved,** for every input:
- The bytes that packing returns are never more than the budget.
- Packing refuses a budget exactly when a file of the keepsakes alone is larger, and reports that
  file's size.
- As many splats are set aside as there are in the keepsake regions, and each one's rounded form is
  among them.
- Every splat that's decoded, from any bytes at all, has three positive, finite sizes and an opacity
  strictly between 0 and 1.
- No packed file or PLY file can crash the code that reads it, short of running out of memory.

**Checked on every run,** before anything is written: the packed file decodes to exactly the
keepsake splats that were set aside.

**Only tested:** that packing itself doesn't crash, that rounding stays close to the original, that
the other splats read back and are in spatial order, that damage is noticed, the renderer (against a
plain one), the pictures, reading a tour, writing PLY and saving files without replacing an input.
Picture quality was tuned and tested on the sample room, and not on a real capture.

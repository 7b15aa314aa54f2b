# splatpack

`splatpack` shrinks a 3D capture of a room to a size that you choose, so that someone who has moved
out of a home can keep it on an ordinary tablet and still walk through it.

- A **splat** is a small, translucent blob of color, with a position, a size and a direction. A
  **capture** is a PLY file that has many of them, and together they look like the room.
- A **tour** is a JSON file in which you say what matters. It lists *viewpoints* to look from, or
  *walks* to look around along, and it can mark boxes in the room.
- A **keepsake** is a box around something that you care about, such as a painting. The splats in it
  are never dropped or merged.
- The **budget** is the most bytes that the packed file may take.

`splatpack` draws the room as your tour sees it, merges or drops the splats that matter least, and
rounds the rest until they fit the budget. It then saves pictures that show what was lost.

## Try it

You don't need a capture of your own. From the top of this project, these commands build the
program, make up a sitting room of 17 MB with a tour of it, and pack that into 600 KB:

    stet build -o tmp/splatpack
    cd tmp
    ./splatpack sample --out home
    ./splatpack pack home/room.ply --tour home/tour.json --budget 600KB --out tablet

The sample's tour has two keepsakes and four viewpoints, so `pack` prints:

    the painting: 7,031 splats protected
    the clock: 2,699 splats protected
    room.splats: 105,459 of 300,000 splats, in 598,664 of 600,000 bytes
    view-1.png: 41.7 dB
    view-2.png: 41.3 dB
    view-3.png: 42.4 dB
    view-4.png: 43.3 dB

The packed room is tablet/room.splats, whose format is described in src/scene.stet. To open it in a
splat viewer, turn it back into a PLY:

    ./splatpack unpack tablet/room.splats --out unpacked.ply

## The pictures and their scores

Each picture in tablet/ has the original, the packed room, and their difference made four times as
bright. Its score is the peak signal-to-noise ratio in decibels, so higher is better. In a view that
the room fills, above about 40 the two are hard to tell apart. Empty space counts as a perfect
match, so you get a warning if the room takes under a tenth of a viewpoint's picture.

Equal pictures are called `identical`. But if the original's is all black, the line says
`nothing in view`, whatever the packed one has, and you get a warning, since that viewpoint is
probably mistyped. Its picture is still saved, and `pack` still exits with 0. If you cut the output
short, as with `| head -1`, all of the files are saved anyway.

## Choosing a budget

A budget of 10KB or more is at least 95% used, and nearly always 99.5%, unless the whole room fits
in less. A capture whose splats have exact twins needs a larger budget to look as good.

If the keepsakes alone don't fit, `pack` writes nothing, says how many bytes they need, and exits
with 1. Within a few KB of that least budget, the rest of the room is merged into a few huge splats,
which may tint a keepsake like fog. The pictures show it. A bad option or file exits with 2.

## Your own room

Your capture has to be the binary PLY that Gaussian splat trainers write. Only each splat's base
color is kept, so shine that changes with the angle is lost, in keepsakes and in the pictures too.
The decibels don't count that loss, so `pack` warns you if the capture has any shine. It also warns
of a keepsake that has colors over 4 times a screen's brightest, since they're dimmed to that.

Write your tour in the capture's own coordinates. It needs at least one viewpoint or walk.

```json
{
  "viewpoints": [
    {"from": [0.2, 1.5, 1.8], "toward": [0, 1, -2]},
    {"from": [-1.7, 1.5, 1.3], "toward": [2, 0.9, -0.9], "degrees": 60, "width": 1280, "height": 800}
  ],
  "walks": [{"path": [[-1.5, 1.5, 1.25], [1.5, 1.5, 1.25]], "step": 0.5, "pixels": 800}],
  "keepsakes": [{"name": "the clock", "low": [1.4, 1.55, -1.95], "high": [1.9, 2.05, -1.85]}]
}
```

A view is 70 degrees wide and 640 by 480 pixels unless you say otherwise. If it's upside down, add
`"up": [0, -1, 0]`. Look at every part of the room that you care about, at about the tablet's
resolution, since what no viewpoint sees is the first to go.

A keepsake is a box between two corners. A splat is inside it if its center is, and the boundary
counts as inside. A keepsake with no splats in it gets a warning. The next two sections explain
walks, and boxes to leave out.

On four cores, with four viewpoints, a million splats take about 3 seconds and 500 MB of memory, and
five million take 15 to 25 seconds and 3 GB.

## Walk through it

Four views leave out what's behind you. To keep the room for walking through, give a path:

    echo '{"walks": [{"path": [[-1.5,1.5,1.25], [1.5,1.5,1.25], [1.5,1.5,-0.75]]}]}' > walk.json
    ./splatpack pack home/room.ply --tour walk.json --budget 600KB --out tablet

That crosses the sample room at eye height and turns left. This tour marks no keepsakes, so `pack`
prints just:

    room.splats: 110,846 of 300,000 splats, in 597,921 of 600,000 bytes
    walk-1.png: 6 stops, at worst 34.0 dB, between stops 5 and 6 looking right

Each leg of the path is cut into equal parts of about `step` or less, and every point and cut is a
stop. From each stop `pack` looks ahead, right, behind, left, up and down, and packs for those looks
as it does for viewpoints. That flatters them, so it also judges the six looks halfway between each
two stops. The line and walk-1.png are of the worst look of all. If that's between stops, a smaller
`step` may help.

A look in which the original has nothing in view is passed over, since ceilings often aren't
captured. The line says `identical` if all the others are, and `nothing in view`, with a warning, if
there are no others.

A walk has a `step` of 1 and an `up` of `[0, 1, 0]` unless you say otherwise, and its looks are 90
degrees wide and 512 `pixels` on a side. No leg may run along `up`. A tour may have up to 500 stops
in all. In the sample room each stop adds about 0.2 seconds, so 500 take a minute and a half.

## Leave something out

To be rid of packing cartons, or here the sample's table, list boxes in `leave_out`. They're written
in the same way as keepsakes:

    echo '{"viewpoints": [{"from": [0.2,1.5,1.8], "toward": [0,1,-2]}],
      "leave_out": [{"name": "the table", "low": [-0.6,0.1,-0.4], "high": [0.6,0.6,0.4]}]}' > tidy.json
    ./splatpack pack home/room.ply --tour tidy.json --budget 600KB --out tablet

That prints:

    the table: 3,509 splats left out
    room.splats: 117,221 of 300,000 splats, in 598,189 of 600,000 bytes
    view-1.png: 45.9 dB

A splat goes if its center is in a box or on its boundary. The file, the pictures and the scores are
those of a capture that never had it, so what stood behind it counts as seen, and its absence costs
no decibels. Nothing is filled in where the capture has nothing behind it. An empty box gets a
warning in place of its line.

A keepsake outranks a box. A splat that's in both stays, the box's line doesn't count it, and a
warning says how many stayed.

## How sure is it?

### What's proved

The compiler proves the rules below for every input, except where a sentence says that something is
only tested. Three limits apply to all of them:
- What's said of packing covers the runs that finish.
- The proofs start from what was read. That the capture, the tour and `--budget` are read as you
  meant them is only tested.
- What `pack` shows you is only tested: how the pictures are drawn, the decibels' value, and the
  words and numbers in its lines, warnings and refusals.

*The budget*
- `pack` packs your capture, less what's left out, with your tour and your budget. If it succeeds,
  it has saved that packed file, which is never larger than the budget.
- A budget is refused exactly when a file of the keepsakes alone is larger. That file's size is the
  budget that's asked for, so a second try with it isn't refused.
- If the room fits however finely it's packed, you get the finest file, or one that takes 99.5% of
  the bytes that the keepsakes leave.
- What's kept outside the keepsakes, and how good it looks, is only tested, however large the
  budget.

*Keepsakes*
- Each splat in a keepsake region is stored once as a keepsake, even if it has an identical twin.
- Whatever is written to a packed file reads back exactly. So a file that `pack` makes always
  unpacks, and has a splat for each keepsake splat.
- Each comes back with its base color and opacity within 1/255, and its longest axis within 2%. A
  value that a file can't hold, such as a color over 4 times a screen's brightest, first becomes the
  nearest that it can (NOTES.md). Its two shorter axes and its rotation are only tested.
- None is dimmed without a warning. Before anything is packed or the budget is refused, each
  keepsake that has a splat over 4 in any channel is warned of. The count in the warning, and that
  no other keepsake gets one, are only tested.
- Along each axis, it moves by at most 1/256 of its width, or 1/65,536 of its distance from the
  middle of the capture if that's more. The middle is the median of the splats that aren't left out.
  The proof allows a little more for rounding: a millionth of that limit, a ten-millionth of the
  splat's own coordinate, and 1.2e-13 units.
- These rules are about the splats in room.splats. That they're still as close in the PLY that
  `unpack` saves is only tested. Nothing is proved about other splats covering them, as fog can.

*Leaving out*
- A splat is left out exactly when its center is in one of the boxes, or on its boundary, and isn't
  in a keepsake. The rest stay as they were, in their order. With no boxes, they all stay.
- Packing and the pictures are given only the rest, so they get the same splats as from a capture
  that never had those that are left out.
- Whatever the boxes are, each of the capture's keepsake splats comes back from the saved file.

*Valid splats*
- Every splat that's unpacked, from any bytes at all, has three positive, finite sizes and an
  opacity strictly between 0 and 1.
- The PLY that `unpack` saves has such an opacity for each splat, and the logarithms of its sizes.
  That those give the sizes back is tested, for every size that a file can hold. The rest of the PLY
  is only tested: its header, positions, colors and rotations.

*Damaged files*
- No packed file, PLY file or tour can crash the code that reads it, short of running out of memory.
  That damage is noticed, and the file refused, is only tested. That includes a capture that's
  longer or shorter than its header says.
- A packed file gives at most 1,048,576 splats plus one for each of its bytes. One that lists more
  is refused before any are decoded. The proof is looser, and says that never more than twice that
  many are decoded.
- Memory use isn't proved. Unpacking was measured at about 260 bytes a splat, so a forged file can
  take some 270 MB, and as much again for each megabyte that it has.

*Your files*
- `unpack` and `sample` never replace or remove a file. `pack` does so only after checking on the
  disk that the file isn't your capture. That it spares the tour too is only tested.
- `sample` checks that all of its files' names are free before it saves any.
- Printing a line can't fail or end `pack`, even if its standard output is closed. That it goes on
  to save every file is only tested.

*Pictures and walks*
- The code that makes the pictures is given the splats that were packed, and those in the file that
  was just saved. That it draws each viewpoint and walk from them is only tested.
- A view is scored, with decibels or as identical, exactly when the original's picture isn't all
  black. It's then identical exactly when the two pictures are equal.
- A walk is judged by all six looks at each of its stops, and halfway between each two. Where the
  stops are, and which way each look faces, is only tested.
- A walk's picture and line are of its worst look, or of the first if several tie. A look with
  nothing in view is chosen only if they're all like that.

No rule rests on a check at run time.

### What's only tested

- Packing and drawing don't crash, on extreme splats and from odd viewpoints. A huge capture or view
  can still run out of memory.
- A budget of 10KB or more is at least 95% used, unless the whole room fits in less. That's tried on
  the sample room, and on rooms whose splats share a size, a shape, a color or a position.
- The pictures' quality is measured on the sample room at six budgets from 45 to 800 KB, on a point
  cloud and on a mosaic. No real capture has been tried.
- A splat that's too faint to draw doesn't come to show, and a shape that splats share doesn't turn
  a needle into a ball.
- The splats outside the keepsakes are close to the originals, are stored in spatial order and don't
  repeat a keepsake.
- A walk packs exactly as its stops' looks would if they were typed as viewpoints, and a bad walk is
  refused.
- A tour with no walks, and one with nothing to leave out, give files whose every byte is on record.
  Each is tried on one sample room.
- The warnings about shine and about a mostly empty view are given exactly when they're due.
- The renderer draws what a slow, plain one does, and a separate reader can read the PNG files.
- A kill, a power cut, a failing disk or a second `pack` never leaves a picture of another file.

To check all of this yourself, run `stet prove --thorough` and `stet test --thorough --scripts`.
The tests of whole commands are in src/end_to_end/, and the scripts in test/ try the built program
on large rooms. NOTES.md has the rules that must always hold, and the finer points.

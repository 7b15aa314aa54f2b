# Notes

## Rules that must always hold
1. Nothing inside a keepsake is dropped or merged, even if a box to leave out covers it.
2. No keepsake is dimmed to fit the file's brightest color without a warning.
3. The packed file is never larger than my budget. A budget is refused only if the keepsakes alone
   don't fit, and I'm then told one that will work.
4. A budget of 10KB or more is at least 95% used, unless the finest packing of my whole room takes
   less. That holds for a room of near-identical splats too, even if it looks no better for it. The
   padding that the limit on a file's splats requires counts as used, and there's no other filler.
5. Every splat that comes out of a packed file has a positive size and a valid opacity.
6. A damaged file, such as a capture that's longer or shorter than its header says, is refused with
   a message. It's never packed, and never crashes the command.
7. A splat that was left out has no effect on room.splats, a picture, a score or the budget that a
   refusal asks for.
8. The comparison pictures show what's really in the packed file.
9. A viewpoint that shows me nothing of my room is never given decibels or called identical.
10. No look of a walk, at a stop or halfway, scores worse than the look that its line names and its
    picture shows.
11. My original capture is never overwritten.
12. A `sample` that's refused because a file exists leaves the folder as it was. But if another
    program creates tour.json while room.ply is being saved, room.ply stays, since it may by then be
    a real capture.

## Other rules that a user would notice

### Captures
- A capture with a NaN, an infinite position, size or color, or an all-zero rotation is refused, and
  the message gives the splat's number.
- Elements after the splats are ignored, but count toward the capture's length, each list by its own
  length. A negative length is a wrong length. An unknown type, a list whose length is a float, or a
  count that isn't a whole number is a bad header, even in an element with no rows.
- A splat has shine if any of its `f_rest_` values, of whatever number type, isn't zero. Negative
  zero is zero, and a NaN isn't. A capture gets one warning, however many splats have it.
- Splats that are left out are still checked, and still count for the warning about shine and for
  the total in the room.splats line.

### Tours
- A bad tour is refused before anything is printed or written. A name that `pack` doesn't know makes
  it bad, and so does a box whose `low` is above its `high`.
- A view is 1 to 170 degrees wide. A view or a walk's look is 1 to 16,384 pixels on a side.
- A walk needs two points or more, and a positive `step`. A leg is refused exactly when a viewpoint
  from its start toward its end would be.

### The budget
- The budget covers room.splats alone, with its header and checksum, so even with no keepsakes a
  budget of a few bytes is refused. KB and MB are powers of 1,000, and KiB and MiB of 1,024.
- Under 10KB, `pack` may leave 50 bytes of the budget unused.
- If so many splats are alike that no one way of packing them all fills the budget, part of the room
  is packed more finely than the rest.
- `pack` pads a file of near-identical splats until it's within the limit on a file's splats, which
  README.md gives.

### What's stored
- Keepsake splats are rounded in the same way whatever the budget and the viewpoints are. Their two
  shorter axes stay within 3.5%, down to 2^-28 of the longest, and the longest turns by under 0.2
  degrees.
- The packed file holds longest axes from 2^-28 to 2^28, and positions in steps of 2^-42 at the
  finest. A value outside those, such as a size of zero, takes the nearest that it holds.
- Outside the keepsakes, a splat with an opacity below 1/255 is dropped at any budget, since viewers
  don't draw it.
- Sharing a shape never makes a splat look more than about twice as wide from the nearest viewpoint
  or stop.

### Lines and warnings about boxes
- The keepsakes are reported and then the boxes to leave out, each in the tour's order. Those lines
  and warnings, and the warning about shine, are given even if the budget is then refused.
- A splat in two boxes counts in both.
- The warning that a keepsake is too bright counts its splats that are over 4 in any channel. A
  splat that's in no keepsake gets no such warning.
- If keepsakes protect all of the splats in a box to leave out, its line says `0 splats left out`.

### Pictures and scores
- Splats within 0.05 units in front of a view aren't drawn, and the background is black.
- A viewpoint is mostly empty if it has decibels, and under a tenth of its original's pixels aren't
  black. So exactly a tenth gets no warning, nor do `identical`, `nothing in view` or walks.

### Walks
- Each leg is cut into the fewest equal parts that are no longer than 1.001 times `step`, give or
  take a millionth, since points are read to about seven digits. A place that's passed twice counts
  as two stops.
- Ahead is along the leg that leaves a stop, or the last leg for the last stop, made level. The
  level looks are upright. The picture's top is behind me looking up, and ahead looking down.
- Packing treats the stops' looks as viewpoints after the tour's own, walk by walk and stop by stop.
  The looks halfway between two stops face as the earlier stop's do, and never affect room.splats.
- A walk's worst look is found by unrounded decibels. A tie goes to the earlier place, and then to
  the earlier of ahead, right, behind, left, up and down. An identical walk's picture is of its
  first look that sees anything, and that of a walk that sees nothing is of its very first look.

### Files and output
- `pack` replaces room.splats in its folder, and first removes any view-N.png or walk-N.png there,
  whatever the tour has, so that no picture is of an older file.
- `--out tablet/.` is the same as `--out tablet`. If the folder itself can't be used, the message
  names it as it was typed.
- If a line of its standard output was lost, `pack` exits with 141, or with 101 for a cause other
  than a closed pipe. A refusal keeps its own message and exit code.

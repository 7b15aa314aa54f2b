# Notes

## Open questions about the spec
Should rule 14 hold for a room of over a million near-identical splats? Its file is padded in steps
of 16,384 bytes, so more splats can't fill a budget that falls between two steps, and more padding
would be filler. For now the rule holds: `pack` stores some of the splats with shapes of their own,
as it does a keepsake's. Those bytes are splats', but the room may look no better for them.

## Rules that must always hold
1. Nothing inside a keepsake region is dropped or merged, even if a box to leave out covers it.
2. The packed file is never larger than my budget.
3. I'm refused only if the keepsakes alone don't fit, and I'm then told a budget that will work.
4. Every splat that comes out of a packed file has a positive size and a valid opacity.
5. A damaged file is refused with a message. It never crashes the command.
6. The comparison pictures show what's really in the packed file.
7. My original capture is never overwritten.
8. A viewpoint that shows me nothing of my room is never given decibels or called identical.
9. A `sample` that's refused because a file exists leaves the folder as it was. But if another
   program creates tour.json while room.ply is being saved, room.ply stays, since it may by then be
   a real capture.
10. No look of a walk, at a stop or halfway, scores worse than the look that its line names and its
    picture shows.
11. A tour with no walks gives the same lines, room.splats and pictures as before there were walks,
    if its file took 99.5% of the budget then.
12. A splat that was left out has no effect on room.splats or on any picture, whatever the budget.
13. A tour with nothing to leave out gives the same lines, room.splats and pictures as before there
    was `leave_out`, if its file took 99.5% of the budget then.
14. A budget of 10KB or more is at least 95% used, by splats and not by added filler, unless the
    finest packing of my whole room takes less.
15. A capture that's longer or shorter than its header says is never packed.
16. No keepsake is dimmed to fit the file's brightest color without a warning.

## Other rules that a user would notice
- A splat is inside a region when its center is, and the boundary counts as inside.
- Keepsake splats are rounded, but finely, and in the same way whatever the budget and the
  viewpoints are.
- A keepsake splat's color and opacity stay within 1/255, and its longest axis within 2%. It moves
  along each axis by at most 1/256 of its width, or 1/65,536 of its distance from the middle of the
  capture if that's more, give or take a millionth of that. Its two shorter axes stay within 3.5%,
  down to 2^-28 of the longest, and the longest turns by under 0.2 degrees. The middle of a capture
  is the median along each axis of its splats that aren't left out.
- The packed file holds colors up to 4 times a screen's brightest, longest axes from 2^-28 to
  2^28, and positions in steps of 2^-42 at the finest. Values outside those, such as a size of
  zero, take the nearest that it holds.
- Each keepsake with splats that are over 4 in any channel gets a warning that counts them, in the
  tour's order, even if the budget is then refused. A splat in two keepsakes counts in both, and one
  that's in none gets no warning.
- A capture is the binary PLY that Gaussian splat trainers write. One with a NaN, an infinite
  position, size or color, or an all-zero rotation is refused, and the message gives the splat's
  number.
- Elements after the splats are ignored, but count toward the capture's length, each list by its own
  length. A negative length is a wrong length. An unknown type, a list whose length is a float, or a
  count that isn't a whole number is a bad header, even in an element with no rows.
- A splat has shine if any of its `f_rest_` values, of whatever number type, isn't zero. Negative
  zero is zero, and a NaN isn't. That's warned of once, even if the budget is then refused.
- The budget covers room.splats alone. The pictures don't count against it.
- The size that the keepsakes need includes the file's header and checksum, so even with no
  keepsakes a budget of a few bytes is refused.
- A packed file holds at most 1,048,576 splats, plus one for each of its bytes. `pack` pads a file
  of near-identical splats up to that size, and `unpack` refuses a denser one before decoding it.
  Within that limit, a forged file may take as much memory as its splats need.
- Outside the keepsakes, a splat with an opacity below 1/255 is dropped at any budget, since viewers
  don't draw it.
- Within a few KB of the least budget, merged splats may tint a keepsake.
- Sharing a shape never makes a splat look more than about twice as wide from the nearest viewpoint
  or stop.
- `pack` aims to fill 99.5% of the budget, unless everything fits in less. Under 10KB it may leave
  50 bytes. KB and MB are powers of 1,000, and KiB and MiB of 1,024.
- If so many splats are alike that no one way of packing them all fills the budget, part of the room
  is packed more finely than the rest.
- A keepsake region with no splats in it gets a warning. An unknown name in a tour is refused.
- Once splats are left out, the scores, the warnings of seeing nothing and the bytes that a refusal
  asks for are those of a capture that never had them. But the capture is checked whole, and they
  still count for the warning about shine and for the total in the room.splats line.
- A box to leave out is written and refused as a keepsake's is. The boxes' lines follow the
  keepsakes', in the tour's order, even if the budget is then refused. A splat in two boxes counts in
  both. An empty box gets a warning and no line.
- A box's line counts only the splats that really go. If keepsakes protect any of its splats, a
  warning says how many, and if they protect them all, its line says `0 splats left out`.
- A view is 1 to 170 degrees wide, and 1 to 16,384 pixels on a side. Splats within 0.05 units in
  front of it aren't drawn, and the background is black.
- Any pixel of the original that isn't black earns a viewpoint its score, and the decibels count the
  black pixels too. So a view that's mostly empty, or mostly too near to draw, scores high. A
  viewpoint with decibels is warned of if under a tenth of those pixels aren't black. Exactly a
  tenth gets no warning, nor do `identical`, `nothing in view` or walks.
- A tour needs a viewpoint or a walk, and has at most 500 stops in all. A walk needs two points or
  more, a positive `step`, and 1 to 16,384 `pixels`. A leg is refused exactly when a viewpoint from
  its start toward its end would be. A bad tour is refused before anything is printed or written.
- Each leg is cut into the fewest equal parts that are no longer than 1.001 times `step`, give or
  take a millionth, since points are read to about seven digits. Every point and every cut is a
  stop, and a place that's passed twice counts twice.
- A stop's looks are ahead, right, behind, left, up and down, in that order. Ahead is along the leg
  that leaves it, or the last leg for the last stop, made level. The level looks are upright. The
  picture's top is behind me looking up, and ahead looking down.
- Packing treats the stops' looks as viewpoints after the tour's own, walk by walk and stop by stop.
  The looks halfway between two stops face as the earlier stop's do, and never affect room.splats.
- A walk's worst look is found by unrounded decibels. A tie goes to the earlier place, and then the
  earlier look. A look with nothing in view is passed over silently, whatever the packed room shows
  there. An identical walk's picture is of its first look that sees anything, and that of a walk
  that sees nothing is of its very first look.
- `--out tablet/.` is the same as `--out tablet`. If the folder itself can't be used, the message
  names it as it was typed.
- However early its standard output is closed, `pack` saves room.splats and every picture. If a line
  was lost it then exits with 141, or with 101 for a cause other than a closed pipe. A refusal keeps
  its own message and exit code.
- `pack` replaces room.splats in its folder, and first removes any view-N.png or walk-N.png there,
  whatever the tour has, so that no picture is of an older file. `unpack` and `sample` never replace
  a file.

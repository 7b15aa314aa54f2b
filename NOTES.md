# Notes

## Open questions about the spec
- **May a keepsake be rounded?** The spec only forbids dropping and merging. Keepsake splats are
  rounded, but finely, and in the same way whatever the budget and the viewpoints are.
- **When is a splat inside a region?** When its center is, and the boundary counts as inside.
- **Do the pictures count against the budget?** No. It covers the one file that goes on the tablet.
- **Which format is a capture in?** The binary PLY that Gaussian splat trainers write.

## Rules that must always hold
1. Nothing inside a keepsake region is dropped or merged.
2. The packed file is never larger than my budget.
3. I'm refused only if the keepsakes alone don't fit, and I'm then told a budget that will work.
4. Every splat that comes out of a packed file has a positive size and a valid opacity.
5. A damaged file is refused with a message. It never crashes the command.
6. The comparison pictures show what's really in the packed file.
7. My original capture is never overwritten.

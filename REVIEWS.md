# Reviews

## 2027-01-09, after `leave_out`
No bug was found. Tried on the built program:
- README.md's examples, and the given cases. All match but "the speck", below.
- 31,000 random runs, with extreme splats, cameras, walks and boxes. About 22,000 had a valid tour,
  and those matched a capture that never had the boxes' splats, byte for byte. None panicked or
  went over its budget, and each refusal named exactly the least budget that works.
- 128,000 keepsake splats, read from the unpacked PLY. All were within the limits in NOTES.md.
  Keepsakes that no viewpoint sees, and a small photo on a wall, were also checked by eye.
- The sample room scaled, moved, doubled and made noisy, and regular grids, at six or more budgets.
- Odd budgets, names and JSON, the edges of a walk's step and of its 500 stops, and one core or four.
- Links to the capture, pipes, files cut short, closed and full outputs, and two packs at once.
- Five million splats with 20 boxes (14 s, 2.6 GB), and a view 16,384 pixels square (34 s).

### For the owner to decide
None of these breaks a written rule. "The sample" is what `sample` makes, with its own tour.
1. **A keepsake outranks a box.** Put README.md's table box inside a keepsake from `[-1,0,-1]` to
   `[1,1,1]`, and all 3,509 of its splats stay, with a warning and exit code 0. So a carton inside a
   generously drawn keepsake can't be left out. NOTES.md asks about this.
2. **The ticket's last case, "the speck", fails.** It expects the warning about shine, but its nine
   `f_rest_` values are all zero. The case looks mistaken, and NOTES.md asks about it.
3. **A mostly empty view scores well, whatever was packed.** The sample, seen only from `[0,1,300]`
   toward `[0,1,0]` with a budget of 30, gives a file with no splats, 38.5 dB and no warning.
   README.md says that at about 40 the pictures are hard to tell apart.
4. **A budget just above the least fogs the keepsakes,** with no warning. The sample needs 124,633
   bytes. The painting and the clock are washed out at 125,000 and clear at 128,000. Someone who's
   refused, and rounds the number up, lands just there.
5. **A very bright keepsake is dimmed,** with no warning. One splat of color (12, 2, 0.5) and opacity
   0.08 comes back as (4, 2, 0.5) at any budget, which changes its hue.
6. **Doubled splats gain little from a larger budget.** With each row of a 60,000-splat sample
   written twice, the first view scores 33.8 dB at 150KB and 35.4 dB at 400KB. Written once, it
   scores 39.5 and 49.1. The loss is at the furniture's edges, and the pictures show it. It may
   matter for real captures, since trainers clone splats.

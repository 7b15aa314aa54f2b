# Reviews

## 2027-01-09, after `leave_out`
No bug was found. Tried on the built program:
- README.md's examples, and the given cases. All match but "the speck", below.
- 31,000 random runs, with extreme splats, cameras, walks and boxes. About 22,000 had a valid tour,
  and those matched a capture that never had the boxes' splats, byte for byte. None panicked or
  went over its budget, and each refusal named exactly the least budget that works.
- 128,000 keepsake splats, read from the unpacked PLY. All were within the limits in NOTES.md.
  Keepsakes that no viewpoint sees, and a small photo on a wall, were also checked by eye.
- The sample room scaled, moved, doubled and made noisy, and regular grids, at six or more budgets.
- Odd budgets, names and JSON, the edges of a walk's step and of its 500 stops, and one core or four.
- Links to the capture, pipes, files cut short, closed and full outputs, and two packs at once.
- Five million splats with 20 boxes (14 s, 2.6 GB), and a view 16,384 pixels square (34 s).

### For the owner to decide
None of these breaks a written rule. "The sample" is what `sample` makes, with its own tour.
1. **A keepsake outranks a box.** Put README.md's table box inside a keepsake from `[-1,0,-1]` to
   `[1,1,1]`, and all 3,509 of its splats stay, with a warning and exit code 0. So a carton inside a
   generously drawn keepsake can't be left out. NOTES.md asks about this.
2. **The ticket's last case, "the speck", fails.** It expects the warning about shine, but its nine
   `f_rest_` values are all zero. The case looks mistaken, and NOTES.md asks about it.
3. **A mostly empty view scores well, whatever was packed.** The sample, seen only from `[0,1,300]`
   toward `[0,1,0]` with a budget of 30, gives a file with no splats, 38.5 dB and no warning.
   README.md says that at about 40 the pictures are hard to tell apart.
4. **A budget just above the least fogs the keepsakes,** with no warning. The sample needs 124,633
   bytes. The painting and the clock are washed out at 125,000 and clear at 128,000. Someone who's
   refused, and rounds the number up, lands just there.
5. **A very bright keepsake is dimmed,** with no warning. One splat of color (12, 2, 0.5) and opacity
   0.08 comes back as (4, 2, 0.5) at any budget, which changes its hue.
6. **Doubled splats gain little from a larger budget.** With each row of a 60,000-splat sample
   written twice, the first view scores 33.8 dB at 150KB and 35.4 dB at 400KB. Written once, it
   scores 39.5 and 49.1. The loss is at the furniture's edges, and the pictures show it. It may
   matter for real captures, since trainers clone splats.

## 2027-01-09, a second look
Three bugs were found. The last two are minor.

### Bug 1. Some budgets give a nearly empty file, far worse than a smaller budget's
This makes a flat, colored mosaic of 250,000 splats, all of one size and opacity:

```python
import struct
names = "x y z f_dc_0 f_dc_1 f_dc_2 opacity scale_0 scale_1 scale_2 rot_0 rot_1 rot_2 rot_3"
head = "ply\nformat binary_little_endian 1.0\nelement vertex 250000\n"
head += "".join(f"property float {name}\n" for name in names.split()) + "end_header\n"
rows = [struct.pack("<14f", x / 250 - 1, y / 250 + 0.5, -2,
                    *[(x * a + y * b) % 64 / 20 - 1.6 for a, b in [(37, 11), (13, 29), (7, 53)]],
                    2, -6.2, -6.2, -8.6, 1, 0, 0, 0) for y in range(500) for x in range(500)]
open("mosaic.ply", "wb").write(head.encode() + b"".join(rows))
open("front.json", "w").write(
    '{"viewpoints": [{"from": [0,1.5,1], "toward": [0,1.5,-2], "width": 2048, "height": 1536}]}')
```

`pack mosaic.ply --tour front.json --budget SIZE --out tablet` then gives these, each with exit code
0 and no warning:

| Budget | Splats kept | Bytes used | view-1.png |
|-|-|-|-|
| 450KB | 139,774 | 448,923 | 17.9 dB |
| **500KB** | **2,992** | **10,340** | **11.7 dB** |
| 600KB | 172,552 | 543,457 | 19.8 dB |
| **700KB** | **2,992** | **10,338** | **11.7 dB** |
| 800KB | 250,000 | 797,277 | 28.0 dB |

The right answer is a file that about fills the budget. NOTES.md says that `pack` aims for 99.5%,
and allows only a tiny room to fall a few percent short. Here it uses 2%, though the file that it
makes for 450KB would fit too.

It doesn't need a grid. Take `sample --splats 20000`, set every `scale_` to -9 and every `opacity`
to 2, as in a point cloud, and look from `[0.2,1.5,1.8]` toward `[0,1,-2]`. 16KB keeps 3,807 splats
and 18KB keeps 4,348, but 17KB keeps 85, in 584 bytes. So empty a file was seen only where the
splats share one size and opacity, and never on the unchanged sample.

### Bug 2. A capture of the wrong length is accepted if its header lists another element
In the sample's room.ply, put `element face 0` and `property list uchar int vertex_indices` before
`end_header`, as mesh editors do. That packs as before. Now damage it in one of two ways, and pack it
into 600KB with the sample's tour:
- Insert four zero bytes after splat 150,000. Half of the room is read as garbage, `pack` prints
  `the painting: 3,412 splats protected` in place of 7,031, and the third view scores 45.4 dB.
- Change the header's 300000 to 200000. A third of the room is lost, the painting has 4,663 splats,
  and every view scores 43 dB or more.

Both exit with 0 and no warning. Both should be refused, by rule 5 in NOTES.md, since zero faces
can't account for the bytes left over. Without those two lines they are refused, with `its length
doesn't match the number of splats in its header`.

### Bug 3. `pack` refuses a folder that's written with `/.` at its end
`pack home/room.ply --tour home/tour.json --budget 600KB --out tablet/.` does all of the packing,
creates tablet/, saves nothing, and exits with 2. It prints `splatpack: (an invalid path, such as one
with a name that's empty, . or .., or contains a slash): the path or the operation is invalid`. So do
`./.` and `"$PWD/."`. It should save the files, since that's an ordinary name for the folder, and
`sample --out home/.` and `pack --out .` both work. No earlier file is lost.

### Also tried, with nothing found
- 8,400 packs of small samples, at random budgets and with zoomed, distant and walking tours. None
  left over 5% of a budget above 2,500 bytes. (Bug 1 came from 6,000 more, on other captures.)
- 50 pictures of views and walks, with a tilted `up` and a box left out, against a separate renderer
  that was given the unpacked PLY. No byte was off by more than 1, and the decibels matched.
- Keepsakes 2 cm from the wall, in and out of view, judged by eye at 10 to 300 KB over the least
  budget. A capture with floaters, a distant sky and widely varied splats. Repacking four times.
- Nine million splats in a trainer's 62 columns (a 2.2 GB file, 30 s, 5.8 GB), which gave the same
  files as in 14 columns. 4,000 keepsake boxes on the sample (9 s).
- About 20 odd PLY files, repeated keys in a tour, 40 ways to name the output, dangling links, a
  limit on file size, a folder that's locked, and four signals while the pictures are being made.

# Reviews

## 2027-01-08, at 507cc2d

Two bugs, both on unusual scenes. None was found in the links, the pieces, the ink or `despeckle`.

### What I tried

- 365 random scenes with and without `despeckle`, against a separate reader of `trails.svg` and a
  plain cleaner. The counts, specks, pinholes, chains and pieces agreed, and no picture changed.
- About 340 scenes with scattered stones, walls on the border, dead ends and late floods, looking
  for ants that never get home. Also rings, rows and a grid of patches, for how they share the ants.
- Odd names, colors, numbers and line endings, the largest discs, a period of 3000000 steps,
  thousands of stones or puddles, 500 patches, 100 periods, and slow/largest.sh.
- A scene from a pipe or a link, a linked folder or picture, a full standard output, two runs into
  one folder, and the cleaned sample in a browser.

### Bugs

**1. A pond that rises gradually takes minutes, and `despeckle` nearly doubles that.** A puddle has
one size, so a rising pond takes a line for each size:

    printf 'size 1800 1200\nnest 340 660 16\npatch far 1580 240 28 20000\nperiod a 4000\n' > pond.txt
    for r in $(seq 400); do echo "puddle 1040 620 $r from $((8 * r))"; done >> pond.txt

It should take seconds. If each puddle but the last dries as the next appears (`to $((8 * r + 8))`),
the same ground is flooded at every step, the report is the same, and the run takes 14 s on four
cores. As written, it took 193 s. With `despeckle 12` and `--svg` it took 348 s, nearly all on one
core.

**2. A huge stone or puddle can have a sawtooth edge.** An illustrator might use one for a river's
bank, and NOTES.md allows radii and coordinates up to 65535:

    ants 0
    nest 5 5 3
    puddle 20000 50000 46751 from 0
    period a 1

The shore should be a smooth curve, as NOTES.md says that shores and stones' edges are. In `all.ppm`
it's a staircase across the whole picture, with steps of about 20 by 15 pixels. A stone in the same
place has the same steps, and so does its guide in `trails.svg`. It depends on the place:
`puddle 450 30000 24195 from 0` is smooth.

### For the owner to decide

- **Should `despeckle` fill a pinhole that's a pebble?** This is the open question in NOTES.md. Add
  `stone 28 29 1` to the ticket's first case, and use `despeckle 12`. Tone 1 keeps a hole of 5 pixels.
  The layers show no stones, so on a page it looks like the dirt that the ticket wanted gone.
- **Should ants get through a single S-bend?** NOTES.md says that few find a patch at the end of a
  maze, but two walls are enough. Take `size 300 200`, `nest 40 100 6` and `patch oak 260 100 10 3000`,
  with stones of radius 8 every 10 pixels from (100, 0) to (100, 160) and from (180, 40) to
  (180, 200). Each gap is about 30 pixels wide. In 20000 steps, 8000 ants bring 1 piece home, and the
  patch has no trail. README.md suggests walls, and gives no warning of this.
- **Should leaves between the nest and a nearby border get more ants?** With `nest 60 300 16`,
  `patch b 10 300 8 20000` and `patch n 500 300 30 20000`, b is 26 pixels from the nest on open
  ground. After 5000 steps it's not linked with seeds 1 and 2, and has sent home about 700 pieces,
  against n's 5000 or more. The report is true, but she'd expect a trail there.

## 2027-01-08, a second look, at 5662f86

Two more bugs, both in scenes with many puddles. The program hasn't changed since the review above,
so its two still stand.

### What I tried

- How water is painted when puddles overlap, repeat or stand briefly.
- 518 random scenes with thin grids, huge discs and extreme counts, each written in several ways.
  Reordering or repeating stones and puddles, splitting a puddle's schedule and zooming changed
  neither the report nor the ink. Joining the periods left the last report's patches the same, and
  later periods didn't change the first picture. None crashed.
- The sample with seven different patches beside or over the nest, very large patches and nests,
  patches partly under a stone or water, and 200000 ants. Every patch with leaves was linked.
- Rain, a huge puddle in ten periods with `--svg`, and 60000 ants on 3000 by 2000.
- Options before the operands, odd folder names, and a picture or `trails.svg` as the scene.
- A run that's killed or can't finish a file, and a scene replaced or a folder removed during a run.
  No earlier picture was damaged, and each failure to save exited with 3.

### Bugs

**1. Water that came and went looks permanent if it's made of several puddles.** This stream dries
halfway through the period:

    printf 'size 300 200\nnest 30 100 6\npatch oak 270 100 10 20000\nperiod day 2000\n' > stream.txt
    for y in $(seq 0 10 200); do echo "puddle 150 $y 25 from 0 to 1000"; done >> stream.txt

It should be fainter than one that stays. NOTES.md says so of a puddle that stood for part of an
exposure, and that's what tells a reader that the trails over it were laid on dry ground. But its
middle is as solid as if it had never dried, so the ants seem to walk through standing water. With
`ants 0`, pixel (150, 195) of `all.ppm` has these colors:

| The water stands for | The stream | Only its last puddle |
|-|-|-|
| all 2000 steps | 18, 48, 74 | 18, 48, 74 |
| 1000 steps | 19, 49, 74 | 21, 41, 63 |
| 200 steps | 23, 49, 71 | 24, 31, 43 |

A puddle that keeps coming back does the same. In place of the stream, take `puddle 150 100 25` for
10 steps in every 100. It stands for 200 steps in all, and its center is 21, 43, 65. That's near the
20, 45, 69 of one that stands for 1500 steps, and far from the 27, 31, 43 of one that stands for 200.

**2. Rain takes minutes if the scene also has a bank of large stones.** This is like the rising pond
above, but the grid is the default one, and the puddles are tiny and far from the stones:

    printf 'nest 170 330 16\npatch far 790 120 28 20000\nperiod a 4000\n' > rain.txt
    for x in $(seq 0 20 900); do echo "stone $x 600 150"; done >> rain.txt
    for i in $(seq 0 999); do
      echo "puddle $((i * 37 % 900)) $((i * 53 % 200)) 3 from $((4 * i)) to $((4 * i + 101))"
    done >> rain.txt

It should take seconds: on four cores, the release build takes 7 s with only the stones, and 13 s
with only the rain. With both it took 115 s, nearly all on one core. With a bank of lasting puddles
and twice the rain, I stopped it after 200 s.

### For the owner to decide

- **Should overlapping puddles be painted as one body of water?** Each has its own shallows and
  ripples, painted over the deep water of those listed before it. So the stream above looks like a
  row of scales even if it never dries, and is only deep at its last puddle. Overlapping puddles are
  the only way to make a winding stream.

# Reviews

## 2027-01-08, at 507cc2d

Two bugs, both on unusual scenes. None was found in the links, the pieces, the ink or `despeckle`.

### What I tried

- 365 random scenes with and without `despeckle`, against a separate reader of `trails.svg` and a
  plain cleaner. The counts, specks, pinholes, chains and pieces agreed, and no picture changed.
- About 340 scenes with scattered stones, walls on the border, dead ends and late floods, looking
  for ants that never get home. Also rings, rows and a grid of patches, for how they share the ants.
- Odd names, colors, numbers and line endings, the largest discs, a period of 3000000 steps,
  thousands of stones or puddles, 500 patches, 100 periods, and slow/largest.sh.
- A scene from a pipe or a link, a linked folder or picture, a full standard output, two runs into
  one folder, and the cleaned sample in a browser.

### Bugs

**1. A pond that rises gradually takes minutes, and `despeckle` nearly doubles that.** A puddle has
one size, so a rising pond takes a line for each size:

    printf 'size 1800 1200\nnest 340 660 16\npatch far 1580 240 28 20000\nperiod a 4000\n' > pond.txt
    for r in $(seq 400); do echo "puddle 1040 620 $r from $((8 * r))"; done >> pond.txt

It should take seconds. If each puddle but the last dries as the next appears (`to $((8 * r + 8))`),
the same ground is flooded at every step, the report is the same, and the run takes 14 s on four
cores. As written, it took 193 s. With `despeckle 12` and `--svg` it took 348 s, nearly all on one
core.

**2. A huge stone or puddle can have a sawtooth edge.** An illustrator might use one for a river's
bank, and NOTES.md allows radii and coordinates up to 65535:

    ants 0
    nest 5 5 3
    puddle 20000 50000 46751 from 0
    period a 1

The shore should be a smooth curve, as NOTES.md says that shores and stones' edges are. In `all.ppm`
it's a staircase across the whole picture, with steps of about 20 by 15 pixels. A stone in the same
place has the same steps, and so does its guide in `trails.svg`. It depends on the place:
`puddle 450 30000 24195 from 0` is smooth.

### For the owner to decide

- **Should `despeckle` fill a pinhole that's a pebble?** This is the open question in NOTES.md. Add
  `stone 28 29 1` to the ticket's first case, and use `despeckle 12`. Tone 1 keeps a hole of 5 pixels.
  The layers show no stones, so on a page it looks like the dirt that the ticket wanted gone.
- **Should ants get through a single S-bend?** NOTES.md says that few find a patch at the end of a
  maze, but two walls are enough. Take `size 300 200`, `nest 40 100 6` and `patch oak 260 100 10 3000`,
  with stones of radius 8 every 10 pixels from (100, 0) to (100, 160) and from (180, 40) to
  (180, 200). Each gap is about 30 pixels wide. In 20000 steps, 8000 ants bring 1 piece home, and the
  patch has no trail. README.md suggests walls, and gives no warning of this.
- **Should leaves between the nest and a nearby border get more ants?** With `nest 60 300 16`,
  `patch b 10 300 8 20000` and `patch n 500 300 30 20000`, b is 26 pixels from the nest on open
  ground. After 5000 steps it's not linked with seeds 1 and 2, and has sent home about 700 pieces,
  against n's 5000 or more. The report is true, but she'd expect a trail there.

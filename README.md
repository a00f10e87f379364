# Trails Around the Puddle

This program makes pictures of leafcutter ants' trails, for an illustrator who wants networks that
look as though they formed on their own. You place a nest, leaf patches and stones, and schedule
puddles. Nobody draws the trails: thousands of simulated ants sniff ahead, turn toward scent and lay
more, which spreads and fades. Each period of your story gets its own color, so old and new routes
can be told apart. The program also reports which patches a strong trail links to the nest.

## A first picture

You describe a scene in a text file. This is all of `scenes/garden.txt`:

    // A puddle floods the road to the oak, and the ants find a way around it.
    size 300 200
    ants 2000
    nest 40 100 8
    patch oak 260 60 12 20000
    patch fig 230 170 9 500
    stone 110 45 14
    puddle 150 85 28 from 1000 to 2000
    period dry 1000
    period flood 1000

From the project's folder, build the program, and then give it the scene and a folder for the
pictures:

    stet build -o out/trails
    out/trails scenes/garden.txt out/garden

The run takes about a second, and prints this report:

    Period 1, dry (steps 0 to 999, #ffa62b)
      oak: linked by a chain of 249 pixels. Pieces: 19142 at the patch, 358 carried, 500 in the nest.
      fig: linked by a chain of 239 pixels. Pieces: 0 at the patch, 121 carried, 379 in the nest.
    Period 2, flood (steps 1000 to 1999, #2ec4f0)
      oak: linked by a chain of 266 pixels. Pieces: 17599 at the patch, 461 carried, 1940 in the nest.
      fig: linked by a chain of 246 pixels. Pieces: 0 at the patch, 0 carried, 500 in the nest.
      Waiting for the water to dry: 210 ants.

For each patch, the report says whether a chain of strongly scented pixels joins it to the nest as
the period ends, and where its pieces of leaf are. Ants that the water has caught wait until it
dries.

The folder `out/garden` now has a long exposure of each period, in `period-1.ppm` and
`period-2.ppm`. `all.ppm` shows them together, and routes that several periods shared blend their
colors there. A run replaces pictures of the same names, and never removes an earlier run's others.
So after a scene loses a period, the old last picture stays in the folder.

There are two options. `--zoom 4` paints the same trails four times as wide and high, for print, and
`--svg` also saves them as vector layers. Try them on the sample, which is a full page and takes 5
to 20 seconds:

    out/trails scenes/puddle.txt out/print --zoom 4
    out/trails scenes/puddle.txt out/layers --svg

## A scene

A scene is a text file with a line for each thing, and `//` begins a comment. It needs a nest and at
least one period. Places are in pixels from the top left, and a name is one word. Steps count from
0, and an ant walks one pixel in each, so allow a period a few times the distance to its patches.

| Line | Meaning |
|-|-|
| `nest X Y RADIUS` | Where the ants come out, and bring their pieces |
| `patch NAME X Y RADIUS PIECES` | Leaves, which are drawn cut back as their pieces are taken |
| `stone X Y RADIUS` | Overlap several to make a wall |
| `puddle X Y RADIUS from STEP to STEP` | It appears at the first step, and is dry at the second. Without `to STEP`, it stays |
| `period NAME STEPS COLOR` | Periods run in order. The color, such as `#ffa62b` or `gold`, may be left out |
| `size WIDTH HEIGHT` | 900 by 600 if it's left out |
| `ants COUNT` | 8000 if it's left out. More make a denser, brighter network |
| `seed NUMBER` | 1 if it's left out. Another seed grows another network |
| `strong FOOTPRINTS` | How much scent a pixel needs to be part of a link, from 1 to 500. 5 if it's left out |
| `tones FOOTPRINTS...` | The tones for `--svg`: one to eight whole numbers from 1 to 500, each higher than the one before. `1 3 9 27` if it's left out |
| `despeckle PIXELS` | The largest speck or pinhole that's cleaned out of the ink for `--svg`, from 0 to 1000. 0 if it's left out, which cleans nothing |

A footprint is the scent that an ant lays in one step, and an ant with a leaf lays two.

Puddles that overlap are painted as one water, so a row of them makes a stream. Water is fainter
where it stood for only part of an exposure, however many lines it took.

## Layers for your own pages

`--svg` also saves `trails.svg`, which has the trails as vector shapes on a transparent background.
The sample's is about 3 MB. Its view box is the grid, where pixel (x, y) is the square from (x, y) to
(x+1, y+1), and `--zoom` multiplies only its width and height. A run without `--svg` leaves an
earlier `trails.svg` alone.

The trails are inked in flat tones, as in a screen print. A pixel reaches a tone if its mean scent
over the period's exposure is at least that many footprints, even if it's under the nest or the
leaves, or was flooded for part of the period. These are the file's groups, from the bottom up:

| Group | What it has |
|-|-|
| `period-1` and so on, titled with the period's name | A path such as `period-1-tone-9` for each tone that's reached, lowest first, in the period's color at opacity 0.35 |
| `guides` | The circles of the nest and the patches, and the stones' outlines |
| `period-1-guides` and so on | The outline of each puddle that stood at any step of the period, and a line along each linked patch's chain |

Guides are thin lines to draw over, and are hidden until you turn their groups on. A patch's circle
and chains are titled with its name. Each period's report also ends with a count for each tone, as
the garden's first does here:

      Inked pixels: 16146 at 1, 8539 at 3, 3900 at 9, 1565 at 27.

A scene line such as `despeckle 12` cleans the crumbs out of each tone of each period, in this order:

1. Specks are dropped. A speck is a whole group of at most 12 inked pixels, joined at their sides. It
   may lie on the picture's border.
2. Pinholes in what's left are filled. A pinhole is a whole group of at most 12 clear pixels, joined
   at their sides or corners, with none on the border. Any of its pixels where a stone or water stood
   for the whole period stay clear.

The counts are then of the cleaned ink, and a tone that has none left has no path. The outlines that
remain keep their shapes, and the guides, the pictures and the rest of the report don't change.

## Limits

The program exits with 1 for a mistake in the scene, 2 for a wrong command line or a scene that
can't be read, and 3 if a picture, `trails.svg` or the report can't be written. A job that's over
one of these limits is refused before any work, and writes nothing:

| At most | Or else |
|-|-|
| 25000000 pixels in the grid, and 65535 on a side | It exits with 1, and names the `size` line |
| 1000000 ants | It exits with 1, and names the `ants` line |
| 200000000 pixels in a zoomed picture | It exits with 2, and gives the largest zoom that fits, which is 19 for the sample |
| `--zoom 100` | It exits with 2 |

Few ants get through a long maze. A scout allows two steps for each pixel across and down to the
spot that it sets out for, and an ant that's making for leaves allows four, plus 200. Then it turns
back. An ant that has had to follow the edge of a stone or water on its way allows three times as
long, and no more. That's enough for an S-bend, but few find a patch whose way around takes longer.
A wall with no gap also holds scouts for that long, so the patches on the nest's side of it get
fewer ants.

A run takes about 80 bytes of memory for each pixel of the grid, or 105 if water floods all of it at
once, and 6 for each pixel of a zoomed picture. On four cores, 60,000 ants take about a minute for
6,000 steps on a grid of 3000 by 2000. A puddle that appears or dries takes time only for its own
area.

## What's proved

These rules are proved for every scene. They're about what the program works out, between reading
the scene and writing the results. They don't rule out a crash, since arithmetic and indexes are
checked as the program runs.

- **Stones and water.** The ground is blocked just where there's a stone, or a puddle that's
  scheduled for that step. Each covers at least the circle that you gave it.
- **Ants.** No ant is ever on a stone or outside the picture. An ant moves at most one pixel in a
  step, and never into, out of or across the corner of blocked ground.
- **Scent.** Blocked ground has no scent. Scent appears only under an ant, or beside a pixel that had
  some. In each step it spreads and fades once. Then each ant that's out and not under water lays one
  footprint, or two with a leaf, up to what a pixel can hold.
- **Leaves.** Every piece is at its patch, being carried or in the nest. It only gets to the nest
  with an ant that made for its patch, cut it there and carried it home. An ant under water keeps its
  piece.
- **The report.** Each period is reported on as its last step ends, with each patch's own counts of
  pieces. A patch is linked if, and only if, a chain of strongly scented pixels that share sides
  joins it to the nest. The length is that of a real chain.
- **Exposures.** A period's exposure looks at its last step, and every eighth step before that in the
  period. It holds no scent where a stone or water stood for the whole period.
- **Ink.** Each period is inked from its own exposure. Without `despeckle`, just the pixels that
  reached a tone are inked. With it, just the specks are dropped, and then just the pinholes are
  filled. Either way, no pixel is inked where a stone or water stood for the whole period. A tone's
  outlines enclose the centers of just its inked pixels, and its count is of just those.
- **Limits.** A job that's over the limits is never begun, and a refused job makes no folder or file.
  The largest zoom that fits is worked out exactly.

## What's only tested

Tests check these rules on some scenes, and nothing proves them.

- **Reading and writing.** The scene is read as you wrote it, and the results are put into the
  report, the pictures and `trails.svg` as they were worked out. The messages and exit codes are
  right, and a job within the limits is accepted.
- **Stones and water.** Each swells past its circle by at most a quarter, and has a smooth edge.
- **Ants.** They come out over the first 500 steps, move, and find leaves. They get around
  obstacles, through an S-bend and home again, and turn back from a wall with no gap. They can't
  smell or see through a wall, and the patches share them.
- **Scent.** It fades by half in about 90 steps, and an exposure shows the scent that the ants laid.
- **The report.** A patch's chain is the shortest that there is.
- **Pictures.** Each has its own period's trails and color, painted where the scent lay, at zooms up
  to 4. Stones and water are painted on the ground that they block, to within a pixel. Each patch is
  cut back as its own pieces go.
- **Painted water.** A puddle shows only in pictures of when it stood, and tints the nest and the
  leaves without hiding them. Water is as faint as its share of wet steps and as deep as its deepest
  puddle, however its lines are ordered, repeated or split.
- **Layers.** The ink's outlines are smooth, join pixels at their sides and not their corners, and
  reach the border. Those that `despeckle` leaves keep their shapes, and `despeckle 0` changes
  nothing. The right guides are in the right places, and odd names don't break the file.
- **Repeating a run.** A scene gives the same result on one core as on several. `--svg`, `tones` and
  `despeckle` change neither the pictures nor the report's other lines.
- **Speed.** In seven scenes, water that changes takes at most twice the work of the same puddles
  standing still.

Nothing checks that the textures look right, or that the trails look like veins.

## The code

Start with `src/job.stet`, which runs the periods in order, and `src/colony.stet`, which takes one
step of the simulation. They have the main claims. The rest of `src` is divided like this:

| Subject | Modules |
|-|-|
| The input | `main` is the command line, and `scene_file` reads a `scene`. `geometry` has pixels, discs and masks. |
| Stones and water | `shape` has their lumps, and `schedule` says when a puddle stands. `obstacles` defines blocked ground for the claims, `blockage` tracks it at each step, and `lasting` for a whole period. |
| The simulation | `ground` has the scent, and `harvest` the leaf pieces. An ant's goal is its `errand`, and `ant` steers it. |
| The report | `links` searches for chains, `findings` gathers what's known of each patch, and `report` words it. |
| The pictures | `exposing` runs a period and takes its `exposure`. `picture` paints that, with the `water` and the `scenery`. |
| The layers | `inking` decides each tone's `ink`, and `crumbs` cleans it. `drawing` makes `trails.svg` from `contours` and `shape_outline`. |

The lemmas for `crumbs` and `contours` are in `src/proofs`. A module's tests lie beside it, and
those in `src/end_to_end` run the whole command on a simulated machine. Their helpers are in
`src/testing`, with two plain searches that share no code with what they check. The scripts in
`test` try the built program at real sizes. Before you commit, run both of these:

    stet prove --thorough
    stet test --thorough --scripts

Two scripts are too slow for that. `PROGRAM=out/trails slow/largest.sh` runs three short jobs at the
limits, in about two minutes and 2.5 GB, and `slow/changing_water.sh` times a rising pond and rain
in the same way. NOTES.md has the rules that must always hold.

# Notes

## Open questions about the spec
- Should puddles that overlap, but never stand together, be painted as one water too? The ticket only
  says so of those that stand together. They are: a spot is as deep as in the deepest puddle that
  stood on it at any step of the exposure. So a brief flood darkens a lasting puddle's shallows.

## Rules that must always hold
1. No ant walks through a stone or standing water.
2. No scent lies on a stone or in standing water, or seeps through one.
3. Every leaf piece is at its patch, being carried or in the nest.
4. A patch is reported as linked if, and only if, an unbroken chain of strongly scented pixels joins
   it to the nest.
5. A puddle stands for just the steps that I scheduled.
6. A route has the color of the period in which its scent lay on the ground.
7. The same scene always gives the same pictures and the same report.
8. Neither a patch's place in the list nor its nearness to the nest keeps the ants from other leaves
   on open ground.
9. Water that stood for a whole exposure shows wherever it blocked the ants, unless a stone is there.
10. A refused job writes nothing.
11. A pixel's center is inside a tone's path if, and only if, that pixel counts as reaching that tone
    in that period, once specks are dropped and then pinholes filled. None is inked where a stone or
    water stood throughout, and the report counts just the inked ones.
12. None of `--svg`, `tones` and `despeckle` changes a byte of the PPM pictures, or any line of the
    report but the counts of inked pixels.
13. The same scene and zoom always give the same `trails.svg`.
14. Without a `despeckle` line, or with `despeckle 0`, nothing is cleaned: just the pixels whose scent
    reached a tone are inked.
15. Reordering puddle lines, repeating one, or splitting its schedule over several lines changes no
    picture, beyond rounding a color by 1.

## Other rules
- Stones and puddles are lumpy, with an edge that's a smooth curve at any place and radius. They swell
  up to a quarter past their radius, and may lie partly or wholly outside the picture. The nest and
  the patches count as exact circles.
- The centers of the nest and the patches have to be in the picture, and no stone may cover the
  nest's.
- The nest's center is its hole. Water that's on it from the start keeps the colony in until it
  dries, even if the rest of the nest is dry.
- An ant that a puddle rises over holds still, with its piece, and lays no scent until it dries.
- The illustrator names each period and gives its length. Puddles have their own schedule, so one
  may appear or dry in the middle of a period.
- A link is judged on the scent that lies on the ground as a period ends, and not on the exposure.
- The pixels of a chain share sides. Two that only touch at a corner don't count.
- Ants can't leave the picture. They first come out over the first 500 steps.
- A scout sees leaves from 25 pixels outside their circle, unless a stone or water covers them or
  lies in between. It picks at random among the patches that it sees on a trip, and favors those
  that are further from the nest.
- A scout goes for its pick at once, unless other leaves lie ahead or its pick is within 50 pixels of
  the nest. Then it walks on, at most to the spot that it set out for.
- An ant only cuts from the patch that it's making for, and walks over any others.
- Reordering the patch lines may grow different trails, as another seed does, but favors no patch.
- A patch between the nest and a nearby border may get only a faint trail.
- An ant in a dead end follows the obstacle's edge, and leaves it after two laps that brought it no
  closer. So a trail may ring a stone for a while, or a puddle for as long as it covers the nest.
- Rising water washes away the scent under it. Scent that spreads onto an obstacle is lost.
- Scent takes about 90 steps to fade by half, so an abandoned route shows faintly in the next
  period's picture.
- A bare patch is still reported as linked if a strong trail reaches it.
- Water that stood for only part of an exposure is painted fainter, with the trails from its dry time
  on top. How faint it is, and its tint on the nest and the leaves, depend only on the share of the
  steps at which any puddle covered that spot. Leaves are painted as they are when the exposure ends.
- Overlapping puddles look like one water. A spot looks as it does in the puddle that makes it
  deepest, which is the one that it's furthest inside of, as a share of the radius.
- The flooded parts of the nest and the leaves show through the water, tinted blue. Wet or dry, they
  hide the trails under them. Stones stay above the water.
- A zoomed shore is a smooth curve, as a stone's edge is, and doesn't follow the grid's squares. So
  the outer part of a blocked pixel on the shore may look dry.
- Inked pixels that share a side are joined, and two that only touch at a corner aren't. Ground that
  a trail rings stays clear unless it's a pinhole, and a trail on the border is inked out to the edge.
- The ink's outline passes between two pixels' centers where the scent falls to the tone, but at
  least 0.05 pixels from each. It goes at most halfway to a pixel with no scent, such as a stone's.
- A pinhole's size includes its pixels that a stone or water keeps clear. Its other pixels are filled
  even if stones wall them in, and are outlined as if they had only just reached the tone.
- Water stood throughout on a pixel if some puddle covered it at each step of the period, even if no
  one puddle did. A pixel that was dry for a single step can be filled.
- Guides are half a pixel wide. A period's are a darker shade of its color, and the rest are gray.
- Each stone and puddle has its whole outline, even where it overlaps another or leaves the picture.
- The guide for a chain of one pixel is a dot.
- XML forbids U+FFFE and U+FFFF, so a name that has either is titled with U+FFFD in its place.
- `trails.svg` is saved last, after the pictures and the report.
- Periods that name no color take six in turn, so the seventh repeats the first.
- Patches need different names. Sizes, radii and coordinates go up to 65535, and seeds, pieces and
  steps to 4294967295.
- A zoom over 100 is a wrong command line, which is refused before the scene is read.
- Every number in a report or a message is in plain digits. "1 ant" and "1 pixel" are singular.

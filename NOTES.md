# Notes

## Rules that must always hold
1. Neither an ant nor scent passes through a stone or standing water, and no scent lies on either.
2. Every leaf piece is at its patch, being carried or in the nest.
3. A patch is reported as linked if, and only if, an unbroken chain of strongly scented pixels joins
   it to the nest.
4. A puddle stands for just the steps that the scene schedules.
5. A route has the color of the period in which its scent lay on the ground.
6. The same scene and zoom always give the same report, pictures and `trails.svg`. Only `trails.svg`
   and the counts of inked pixels depend on `--svg`, `tones` and `despeckle`.
7. No patch is favored for its place in the list. Neither that nor its nearness to the nest keeps the
   ants from other leaves on open ground.
8. Water that stood for a whole exposure shows wherever it blocked the ants, unless a stone is there.
9. Reordering puddle lines, repeating one, or splitting its schedule over several lines changes no
   picture, beyond rounding a color by 1.
10. A pixel's center is inside a tone's path if, and only if, that pixel is inked, and the report
    counts just those. The inked pixels are those whose scent reached the tone in that period, once
    any specks are dropped and then any pinholes filled, of which `despeckle 0` has none. No pixel is
    inked where a stone or water stood throughout.
11. A refused job writes nothing.

## Other rules

### The scene
- Stones and puddles may lie partly or wholly outside the picture. The centers of the nest and the
  patches have to be in it, and no stone may cover the nest's.
- Stones and puddles are lumpy, but the nest and the patches count as exact circles.
- A puddle has to dry after it appears. It may do either in the middle of a period.
- Patches need different names. Sizes, radii and coordinates go up to 65535, and seeds, pieces and
  steps to 4294967295.
- Periods that name no color take six in turn, so the seventh repeats the first.
- A zoom over 100 is refused before the scene is read.

### The ants and their scent
- The nest's center is its hole. Water that's on it from the start keeps the colony in until it
  dries, even if the rest of the nest is dry.
- A scout sees leaves from 25 pixels outside their circle, unless a stone or water covers them or
  lies in between. It picks at random among the patches that it sees on a trip, and favors those
  that are further from the nest.
- A scout goes for its pick at once, unless other leaves lie ahead or its pick is within 50 pixels of
  the nest. Then it walks on, at most to the spot that it set out for.
- An ant walks over any leaves but those that it's making for.
- Reordering the patch lines may grow different trails, as another seed does.
- A patch between the nest and a nearby border may get only a faint trail.
- An ant in a dead end follows the obstacle's edge, and leaves it after two laps that brought it no
  closer. So a trail may ring a stone for a while, or a puddle for as long as it covers the nest.
- Rising water washes away the scent under it. Scent that spreads onto an obstacle is lost.
- An abandoned route shows faintly in the next period's picture, while its scent fades.

### The report
- A link is judged on the scent that lies on the ground, and not on the exposure. A bare patch is
  linked too if a strong trail reaches it.
- Every number in a report or a message is in plain digits. "1 ant" and "1 pixel" are singular.

### The pictures
- Overlapping puddles are painted as one water even if they never stand together, so a brief flood
  darkens a lasting puddle's shallows. A spot looks as it does in the puddle that makes it deepest at
  any step of the exposure, which is the one that it's furthest inside of, as a share of the radius.
- How faint water is, and how much it tints what it floods, depend only on the share of the steps at
  which any puddle covered that spot. The trails from its dry time are painted on top.
- The flooded parts of the nest and the leaves show through the water, tinted blue. Wet or dry, they
  hide the trails under them. Stones are above the water.
- Leaves are painted as they are when the exposure ends.
- A shore or a stone's edge is a smooth curve at any place, radius and zoom, and doesn't follow the
  grid's squares. So the outer part of a blocked pixel on a zoomed shore may look dry.

### The layers
- Ground that a trail rings stays clear unless it's a pinhole.
- The ink's outline passes between two pixels' centers where the scent falls to the tone, but at
  least 0.05 pixels from each. It goes at most halfway to a pixel with no scent, such as a stone's.
- A pinhole's size includes its pixels that a stone or water keeps clear. Its other pixels are filled
  even if stones wall them in, and are outlined as if they had only just reached the tone.
- Water stood throughout on a pixel if some puddle covered it at each step of the period, even if no
  one puddle did. A pixel that was dry for a single step can be filled.
- Guides are half a pixel wide. A period's are a darker shade of its color, and the rest are gray.
- Each stone and puddle has its whole outline, even where it overlaps another or leaves the picture.
- The guide for a chain of one pixel is a dot.
- XML forbids U+FFFE and U+FFFF, so a name that has either is titled with U+FFFD in its place.
- `trails.svg` is saved last, after the pictures and the report.

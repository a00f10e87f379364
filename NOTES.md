# Notes

## Open questions about the spec
- **Should a patch beside the nest take the whole colony?** Today one that's in sight of the nest
  draws nearly every ant until it's bare, so the picture is one short trail. Of two such patches, the
  one that's listed first gets them all. Scouts could instead pass leaves by some of the time, and
  choose among those in sight at random, which would thin every scene's trails.
- **Should a flooded nest or patch look flooded?** Both are painted over the water, so they look dry,
  and can hide a small puddle. The water could be painted over them instead.

## Rules that must always hold
1. No ant walks through a stone or standing water.
2. No scent lies on a stone or in standing water, or seeps through one.
3. Every leaf piece is at its patch, being carried or in the nest.
4. A patch is reported as linked if, and only if, an unbroken chain of strongly scented pixels joins
   it to the nest.
5. A puddle stands for just the steps that I scheduled.
6. A route has the color of the period in which its scent lay on the ground.
7. The same scene always gives the same pictures and the same report.

## Other rules
- Stones and puddles are lumpy. They swell up to a quarter past their radius, and may lie partly or
  wholly outside the picture. The nest and the patches count as exact circles.
- The centers of the nest and the patches have to be in the picture, and no stone may cover the
  nest's.
- The nest's center is its hole. Water that's on it from the start keeps the colony in until it
  dries, even if the rest of the nest is dry.
- An ant that a puddle rises over holds still, with its piece, and lays no scent until it dries.
- The illustrator names each period and gives its length. Puddles have their own schedule, so one
  may appear or dry in the middle of a period.
- A link is judged on the scent that lies on the ground as a period ends, and not on the exposure.
- The pixels of a chain share sides. Two that only touch at a corner don't count.
- Ants can't leave the picture. They first come out over the first 500 steps.
- A scout sees leaves from 25 pixels outside their circle, unless a stone or water covers them or
  lies in between, and makes for the first such patch in the scene.
- A scout turns back when a detour takes too long, so few find a patch that's at the end of a maze,
  or nearly walled in.
- An ant in a dead end follows the obstacle's edge, and leaves it after two laps that brought it no
  closer. So a trail may ring a stone for a while, or a puddle for as long as it covers the nest.
- Rising water washes away the scent under it. Scent that spreads onto an obstacle is lost.
- Scent takes about 90 steps to fade by half, so an abandoned route shows faintly in the next
  period's picture.
- A bare patch is still reported as linked if a strong trail reaches it.
- A puddle that stood for only part of an exposure is painted fainter, with the trails from its dry
  time on top. Leaves are painted as they are when the exposure ends.
- Periods that name no color take six in turn, so the seventh repeats the first.
- Patches need different names. Sizes, radii and coordinates go up to 65,535, counts and steps to
  4,294,967,295, and the zoom to 100.

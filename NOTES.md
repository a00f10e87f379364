# Notes

## Open questions about the spec
- **What happens to an ant that a puddle rises over?** It can't walk out without passing through
  water, and if it drowned, its leaf piece would be nowhere. So it holds still, with its piece, and
  lays no scent until the puddle dries.
- **What is a period?** The illustrator names each one and gives its length. Puddles have their own
  schedule, so one may appear or dry in the middle of a period.
- **When is a link judged?** On the scent that lies on the ground at the end of each period, and not
  on the exposure, which also shows trails that have since faded or been flooded.
- **What is an unbroken chain?** Pixels that share a side. Two that only touch at a corner don't
  count, since a chain could then slip between two stones.

## Rules that must always hold
1. No ant walks through a stone or standing water.
2. No scent lies on a stone or in standing water, or seeps through one.
3. Every leaf piece is at its patch, being carried or in the nest.
4. A patch is reported as linked if, and only if, an unbroken chain of strongly scented pixels joins
   it to the nest.
5. A puddle stands for just the steps that I scheduled.
6. A route has the color of the period in which it was used.
7. The same scene always gives the same pictures and the same report.

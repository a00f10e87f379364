// What the illustrator has placed and scheduled.
import colors { Color }
import ./geometry { Disc, Extent }

pub type Count = Int where 0 <= it <= 4_294_967_295
pub type Positive = Int where 1 <= it <= 4_294_967_295

pub data Patch { name: Text, area: Disc, pieces: Count }

// Steps count from 0. A puddle with no `dries` stays to the end.
pub data Puddle { area: Disc, appears: Count, dries: Count? }

pub data Period { name: Text, steps: Positive, tint: Color }

pub data Scene {
  size: Extent,
  seed: Count,
  ants: Count,
  nest: Disc,
  patches: List<Patch>,
  stones: List<Disc>,
  puddles: List<Puddle>,
  periods: List<Period>,
}

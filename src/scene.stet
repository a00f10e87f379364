// What the illustrator has placed and scheduled.
import colors { Color }
import ./geometry { Disc, Extent }

pub type Count = Int where 0 <= it <= 4_294_967_295
pub type Positive = Int where 1 <= it <= 4_294_967_295

// An amount of scent, in footprints. A pixel can't soak up much more than this.
pub type Strength = Int where 1 <= it <= 500

pub const max_tones = 8

// The amounts of scent at which a trail gets another coat of ink.
pub type Tones = List<Strength>
  where 1 <= it.size <= max_tones and every i in 1..it.size { it[i - 1] < it[i] }

// A number of pixels. Specks and pinholes that have no more are cleaned out of the ink.
pub type CrumbLimit = Int where 0 <= it <= 1000

pub data Patch { name: Text, area: Disc, pieces: Count }

// Steps count from 0. A puddle with no `dries` stays to the end.
pub data Puddle { area: Disc, appears: Count, dries: Count? }

// The steps `start..end`, of which there's at least one.
pub data Span { start: Int, end: Int } where 0 <= start < end

pub fn Span.count(self) -> Int { @end - @start }

pub data Period { name: Text, steps: Span, tint: Color }

// The first period starts at step 0, and each of the others where the one before it ends.
pub type Periods = List<Period>
  where it.size > 0
    and it[0].steps.start == 0
    and every i in 1..it.size { it[i].steps.start == it[i - 1].steps.end }

pub data Scene {
  size: Extent,
  seed: Count,
  ants: Count,
  strong: Strength,  // the least that counts as strongly scented
  tones: Tones,
  despeckle: CrumbLimit,
  nest: Disc,
  patches: List<Patch>,
  stones: List<Disc>,
  puddles: List<Puddle>,
  periods: Periods,
}

pub fn Scene.all_steps(self) -> Span {
  Span { start: 0, end: @periods[@periods.size - 1].steps.end }
}

// What a long exposure sees of the puddles, taken together as one body of water.
import ./scene { Puddle, Span }
import ./scenery { Flood, Spot }
import ./schedule
import ./shape { Shape }

// A puddle, and the steps of the exposure at which it stood.
data Spell { shape: Shape, steps: Span }

// The spells are in order of their starts.
pub type Water { steps: Span, spells: List<Spell> }

// A puddle that covers some of a spot. `cover` is less than 1 only on its shore.
data Touch { spell: read Spell, depth: F32, cover: F32 }

// The water in an exposure of these steps.
pub fn Water.during(puddles: [Puddle], steps: Span) -> Water {
  spells = puddles.filter(puddle => schedule.stands_during(puddle, steps)).map(puddle => Spell {
    shape: Shape.of(puddle.area),
    steps: Span {
      start: max(puddle.appears, steps.start),
      end: min(puddle.dries else steps.end, steps.end),
    },
  })

  Water { steps, spells: spells.sorted_by(spell => spell.steps.start) }
}

// Leaves out the puddles that can't show in this row.
pub fn Water.near_row(self, y: F32) -> Water {
  Water { steps: @steps, spells: @spells.filter(spell => scenery.is_near_row(spell.shape.area, y)) }
}

// None if the spot was dry throughout.
pub fn Water.at(self, spot: Spot) -> Flood? {
  var touches = List<Touch>()
  for spell in @spells {
    if not spot.is_near(spell.shape.area) { continue }
    depth = spell.shape.depth(spot.point)
    if spot.cover(depth) > 0 {
      touches.push(Touch { spell, depth, cover: spot.cover(depth) })
    }
  }

  // The radius settles a tie, so that the order of the lines never does.
  deepest = try touches.max_by(touch => (touch.depth / touch.radius(), touch.radius()))
  Flood {
    wetness: wetness(touches, @steps.count()),
    depth: deepest.depth,
    radius: deepest.radius(),
  }
}

fn Touch.radius(self) -> F32 { F32(@spell.shape.area.radius) }

// Shores divide a spot into strips, each under the puddles that cover at least that much of it. A
// strip shows as strongly as the square root of the share of the steps at which it was wet.
fn wetness(touches: [Touch], step_count: Int) -> F32 {
  var total: F32 = 0, done: F32 = 0
  while next_cover(touches, above: done) is some(cover) {
    total += (cover - done) * (F32(wet_steps(touches, cover)) / F32(step_count)).sqrt()
    done = cover
  }

  total
}

fn next_cover(touches: [Touch], above: F32) -> F32? {
  var least: F32? = none
  for touch in touches {
    if touch.cover > above { least = min(least else touch.cover, touch.cover) }
  }

  least
}

// At how many steps any puddle covered this much of the spot. Spells that overlap count once.
fn wet_steps(touches: [Touch], cover: F32) -> Int {
  var count = 0, counted_until = 0
  for touch in touches {
    steps = touch.spell.steps
    if touch.cover < cover or steps.end <= counted_until { continue }
    count += steps.end - max(steps.start, counted_until)
    counted_until = steps.end
  }

  count
}

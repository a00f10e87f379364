// The pixel grid: where it's blocked, and the scent that lies on it.
import ./geometry { Disc, Extent, Mask, Pixel, fits }

// The scent that an ant with no load lays in one step.
pub const footprint = 2048

// The most that a pixel can soak up, which is about 512 footprints.
pub const saturated = (1 << 20) - 1

pub type Scent = u32 where it <= saturated

// In each step, a pixel keeps most of its scent and passes a little across each of its four sides.
// What's left of the whole, about 0.8%, fades.
const whole = 4096
const kept = 3868
const passed = 49

// `blocked` repeats what the colony's `Blockage` knows, and the colony is proved to keep the two in
// step. The ants and the spreading scent read it at every step, so it's one byte for each pixel and
// not a count. It also lets the ground itself claim that no scent lies where it's blocked.
pub type Ground {
  pub readonly size: Extent,
  pub readonly blocked: Mask,
  pub readonly scent: List<List<Scent>>,
  spare: List<List<Scent>>,  // where the next step's scent is worked out
}
  claim fits(@blocked, @size)
  claim @scent.size == @size.height and every row in @scent { row.size == @size.width }
  claim @spare.size == @size.height and every row in @spare { row.size == @size.width }
  // No scent lies on a stone or in standing water.
  claim every y in 0..@size.height {
    every x in 0..@size.width {
      if @blocked[y][x] { @scent[y][x] == 0 }
    }
  }

pub fn Ground.new(size: Extent, take blocked: Mask) -> Ground {
  proved require fits(blocked, size)
  claim result.size == size and result.blocked == old blocked
  claim every pixel: Pixel { result.scent_at(pixel) == 0 }

  scent = List.filled(size.height, List.filled(size.width, Scent(0)))
  Ground { size, blocked, scent, spare: scent }
}

pub fn Ground.is_open(self, pixel: Pixel) -> Bool {
  @size.contains(pixel) and not @blocked[pixel.y][pixel.x]
}

// There's no scent outside the picture.
pub fn Ground.scent_at(self, pixel: Pixel) -> Scent {
  if @size.contains(pixel) { @scent[pixel.y][pixel.x] } else { 0 }
}

// Whether the whole rectangle between two pixels is open. An ant steps and sniffs only where it is,
// so neither its feet nor its feelers can cut a corner or slip between two stones.
pub fn Ground.is_clear(self, from: Pixel, to: Pixel) -> Bool {
  claim result == every y in min(from.y, to.y)..=max(from.y, to.y) {
    every x in min(from.x, to.x)..=max(from.x, to.x) { @is_open(Pixel { x, y }) }
  }

  if not (@is_open(from) and @is_open(to)) { return false }
  for y in min(from.y, to.y)..max(from.y, to.y) + 1 {
    for x in min(from.x, to.x)..max(from.x, to.x) + 1 {
      if @blocked[y][x] { return false }
    }
  }

  true
}

// Whether a straight walk toward the disc's center gets into the disc before anything blocks it.
pub fn Ground.has_straight_way(self, from: Pixel, area: Disc) -> Bool {
  claim if result {
    any pixel: Pixel { area.contains(pixel) and @is_open(pixel) }
  }

  (across, down) = (area.x - from.x, area.y - from.y)
  steps = max(across.abs(), down.abs())
  var at = from, step = 0
  while not area.contains(at) {
    step += 1
    next = Pixel { x: from.x + across * step / steps, y: from.y + down * step / steps }
    if not @is_clear(at, next) { return false }
    at = next
  }

  @is_open(at)
}

// Rising water washes away the scent under it.
pub fn Ground.set_blocked(edit self, at: Pixel, is_blocked: Bool) {
  require @size.contains(at)
  claim @size == old @size
  claim every pixel: Pixel {
    @is_open(pixel) == if pixel == at { not is_blocked } else { (old self).is_open(pixel) }
  }

  claim every pixel: Pixel {
    @scent_at(pixel) == if @is_open(pixel) { (old self).scent_at(pixel) } else { 0 }
  }

  @blocked[at.y][at.x] = is_blocked
  if is_blocked { @scent[at.y][at.x] = 0 }
}

// Scent doesn't take on a pixel that isn't open.
pub fn Ground.lay(edit self, at: Pixel, amount: Scent) {
  claim @size == old @size and @blocked == old @blocked
  claim every pixel: Pixel {
    if pixel != at { @scent_at(pixel) == (old self).scent_at(pixel) }
  }

  claim if @is_open(at) {
    @scent_at(at) == min((old self).scent_at(at) + amount, saturated)
  }

  if @is_open(at) {
    @scent[at.y][at.x] = min(@scent[at.y][at.x] + amount, saturated)
  }
}

// The total scent on the four pixels that share a side with this one.
pub spec fn scent_beside(ground: Ground, pixel: Pixel) -> Int {
  (x, y) = (pixel.x, pixel.y)
  if not ground.size.contains(pixel) { return 0 }
  ground.scent_at(Pixel { x: x - 1, y })
    + ground.scent_at(Pixel { x: x + 1, y })
    + ground.scent_at(Pixel { x, y: y - 1 })
    + ground.scent_at(Pixel { x, y: y + 1 })
}

// What's on an open pixel after the scent of `before` has spread and faded for one step, among the
// obstacles of `now`. A pixel that has just been flooded passes nothing on.
pub spec fn lingering_scent(before: Ground, now: Ground, pixel: Pixel) -> Int {
  (x, y) = (pixel.x, pixel.y)
  if not now.is_open(pixel) { return 0 }
  beside = unwashed_scent(before, now, Pixel { x: x - 1, y })
    + unwashed_scent(before, now, Pixel { x: x + 1, y })
    + unwashed_scent(before, now, Pixel { x, y: y - 1 })
    + unwashed_scent(before, now, Pixel { x, y: y + 1 })
  (kept * before.scent_at(pixel) + passed * beside) / whole
}

spec fn unwashed_scent(before: Ground, now: Ground, pixel: Pixel) -> Int {
  if now.is_open(pixel) { before.scent_at(pixel) } else { 0 }
}

// Scent that spreads onto a stone, into water or off the picture is lost.
pub fn Ground.spread_and_fade(edit self) {
  claim @size == old @size and @blocked == old @blocked
  claim every pixel: Pixel {
    if @is_open(pixel) {
      @scent_at(pixel)
        == (kept * (old self).scent_at(pixel) + passed * scent_beside(old self, pixel)) / whole
    }
  }

  outside = List.filled(@size.width, Scent(0))
  @spare.parallel_each((y, edit row) => {
    above = if y > 0 { @scent[y - 1][..] } else { outside[..] }
    below = if y + 1 < @size.height { @scent[y + 1][..] } else { outside[..] }
    spread_row(above, @scent[y], below, @blocked[y], edit row)
  })

  swap(edit @scent, edit @spare)
}

simd fn spread_row(
  above: [Scent],
  row: [Scent],
  below: [Scent],
  blocked: [Bool],
  edit out: [Scent],
) {
  require row.size >= 1, above.size == row.size, below.size == row.size
  require blocked.size == row.size, out.size == row.size
  claim every x in 0..row.size {
    out[x] == spread(blocked[x], row[x], [
      if x > 0 { row[x - 1] } else { 0 },
      if x + 1 < row.size { row[x + 1] } else { 0 },
      above[x],
      below[x],
    ])
  }

  // The two ends are done apart, so that the loop has no branch and becomes vector code.
  last = row.size - 1
  for x in 1..last {
    out[x] = spread(blocked[x], row[x], [row[x - 1], row[x + 1], above[x], below[x]])
  }

  for x in [0, last] {
    left = if x > 0 { row[x - 1] } else { 0 }
    right = if x < last { row[x + 1] } else { 0 }
    out[x] = spread(blocked[x], row[x], [left, right, above[x], below[x]])
  }
}

fn spread(is_blocked: Bool, here: Scent, sides: [Scent; 4]) -> Scent {
  blended = (kept * here + passed * (sides[0] + sides[1] + sides[2] + sides[3])) / whole
  if is_blocked { 0 } else { blended }
}

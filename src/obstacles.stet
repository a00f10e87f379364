// Which pixels are under a stone or standing water at each step.
import shading { noise }
import vectors { Vec2, vec2 }
import ./geometry { Disc, Extent, Pixel }
import ./scene { Puddle, Scene }

// A mask has a row for each y, with a flag for each x.
pub type Mask = List<List<Bool>>

// How far an outline may swell past its disc, as a share of the radius. `reach` has to allow for
// it.
const bulge: F64 = 0.25

// No part of a stone or a puddle is further than this from its center.
pub fn reach(area: Disc) -> u32 { u32(area.radius + area.radius / 4 + 1) }

// The lumpy shape of the stone or the puddle that was placed on a disc. Its lumps are the heights
// of noise along a small circle. `heights` has those at the whole numbers around that circle, whose
// center is at `middle` among them. The rest is worked out in F64s, since a large radius would
// magnify an F32's rounding into steps.
pub type Shape { pub readonly area: Disc, middle: Vec2<F64>, heights: [[F32; 5]; 5] }

pub fn Shape.of(area: Disc) -> Shape {
  claim result.area == area

  center = area.center().point().to_f64() * 0.37
  corner = center.map(each => (each - 1.5).floor())
  var heights = [[F32(0); 5]; 5]
  for y in 0..5 {
    for x in 0..5 {
      heights[y][x] = noise((corner + vec2(F64(x), F64(y))).to_f32())
    }
  }

  Shape { area, middle: center - corner, heights }
}

// How far the outline is from the center, along a unit vector. The lumps only go outward, so stones
// whose discs overlap make a wall with no gap.
pub fn Shape.radius(self, heading: Vec2<F64>) -> F64 {
  lump = eased((@height(@middle + heading * 1.3) - 0.15) / 0.7)
  F64(@area.radius) * (1 + bulge * lump)
}

// Blends the four heights around a place, as `noise` does.
fn Shape.height(self, at: Vec2<F64>) -> F64 {
  x = at.x.floor().to_int(0, 3) else panic("the circle is among the heights")
  y = at.y.floor().to_int(0, 3) else panic("the circle is among the heights")
  left = vec2(@heights[y][x], @heights[y + 1][x]).to_f64()
  right = vec2(@heights[y][x + 1], @heights[y + 1][x + 1]).to_f64()
  column = left.mix(right, eased(at.x - F64(x)))
  column.x + (column.y - column.x) * eased(at.y - F64(y))
}

// Goes smoothly from 0 to 1 as the share does, and is level outside that range.
fn eased(share: F64) -> F64 {
  inside = share.clamp(0, 1)
  inside * inside * (3 - 2 * inside)
}

// How far inside the outline a point is. It's negative outside.
pub fn Shape.depth(self, point: Vec2<F32>) -> F32 {
  offset = point.to_f64() - @area.center().point().to_f64()
  distance = offset.length()
  F32(@radius(if distance > 0 { offset / distance } else { offset }) - distance)
}

pub fn Shape.covers(self, pixel: Pixel) -> Bool {
  claim if @area.covers(pixel) { result }
  claim if result { @area.is_near(pixel, reach(@area)) }

  @area.covers(pixel) or (@area.is_near(pixel, reach(@area)) and @depth(pixel.point()) >= 0)
}

// Whether the pixel is part of the stone or the puddle that was placed on this disc.
pub fn covers(area: Disc, pixel: Pixel) -> Bool {
  claim if area.covers(pixel) { result }
  claim if result { area.is_near(pixel, reach(area)) }

  Shape.of(area).covers(pixel)
}

pub spec fn is_blocked(scene: Scene, step: Int, pixel: Pixel) -> Bool {
  scene.stones.any(stone => covers(stone, pixel))
    or scene.puddles.any(puddle => is_scheduled(puddle, step) and covers(puddle.area, pixel))
}

// Whether the pixel is in the picture and off every stone. It may be under water.
pub spec fn is_on_soil(scene: Scene, pixel: Pixel) -> Bool {
  scene.size.contains(pixel) and not scene.stones.any(stone => covers(stone, pixel))
}

pub spec fn is_scheduled(puddle: Puddle, step: Int) -> Bool {
  puddle.appears <= step and not (puddle.dries is some(dries) and dries <= step)
}

pub spec fn fits(mask: Mask, size: Extent) -> Bool {
  mask.size == size.height and every row in mask { row.size == size.width }
}

fn stands(puddle: Puddle, step: Int) -> Bool {
  claim result == is_scheduled(puddle, step)

  if puddle.dries is some(dries) { puddle.appears <= step < dries } else { puddle.appears <= step }
}

// Whether the puddle stands at any of the steps `start..end`.
pub fn stands_during(puddle: Puddle, start: Int, end: Int) -> Bool {
  claim result == any step in start..end { is_scheduled(puddle, step) }

  earliest = max(puddle.appears, start)
  earliest < end and stands(puddle, earliest)
}

// Whether a puddle appears or dries as this step begins.
pub fn change_at(scene: Scene, step: Int) -> Bool {
  claim if not result {
    every pixel: Pixel {
      is_blocked(scene, step, pixel) == is_blocked(scene, step - 1, pixel)
    }
  }

  scene.puddles.any(puddle => puddle.appears == step or puddle.dries == step)
}

// Marks the pixels that are blocked during this step.
pub fn mask_at(scene: Scene, step: Int) -> Mask {
  claim fits(result, scene.size)
  claim every y in 0..scene.size.height {
    every x in 0..scene.size.width { result[y][x] == is_blocked(scene, step, Pixel { x, y }) }
  }

  List.filled_by(scene.size.height, y => blocked_row(scene, step, y))
}

// Marks the pixels that are blocked at every one of the steps `start..end`.
pub fn mask_throughout(scene: Scene, start: Int, end: Int) -> Mask {
  require start < end
  claim marks_throughout(result, scene, start, end)

  var mask = mask_at(scene, start)
  for step in start + 1..end {
    invariant marks_throughout(mask, scene, start, step)

    if change_at(scene, step) { mask = overlap(mask, mask_at(scene, step), scene.size) }
  }

  mask
}

pub spec fn marks_throughout(mask: Mask, scene: Scene, start: Int, end: Int) -> Bool {
  fits(mask, scene.size) and every pixel: Pixel {
    if scene.size.contains(pixel) {
      mask[pixel.y][pixel.x] == every step in start..end { is_blocked(scene, step, pixel) }
    }
  }
}

fn overlap(a: Mask, b: Mask, size: Extent) -> Mask {
  List.filled_by(size.height, y => List.filled_by(size.width, x => a[y][x] and b[y][x]))
}

fn blocked_row(scene: Scene, step: Int, y: Int) -> List<Bool> {
  claim result.size == scene.size.width
  claim every x in 0..result.size { result[x] == is_blocked(scene, step, Pixel { x, y }) }

  var row = List.filled(scene.size.width, false)
  for stone in scene.stones { mark(edit row, y, stone) }
  for puddle in scene.puddles {
    if stands(puddle, step) { mark(edit row, y, puddle.area) }
  }

  row
}

fn mark(edit row: [Bool], y: Int, area: Disc) {
  claim every x in 0..row.size { row[x] == ((old row)[x] or covers(area, Pixel { x, y })) }

  if not area.is_near(Pixel { x: area.x, y }, reach(area)) { return }
  shape = Shape.of(area)
  for x in max(area.x - reach(area), 0)..min(area.x + reach(area) + 1, row.size) {
    if shape.covers(Pixel { x, y }) { row[x] = true }
  }
}

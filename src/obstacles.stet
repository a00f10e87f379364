// Which pixels are under a stone or standing water at each step.
import arrays
import shading { noise }
import vectors { Vec2, vec2 }
import ./geometry { Disc, Extent, Pixel }
import ./scene { Puddle, Scene }

// A mask has a row for each y, with a flag for each x.
pub type Mask = List<List<Bool>>

// How far an outline may swell past its disc, as a share of the radius. `reach` has to allow for
// it.
const bulge: F64 = 0.25

// No part of a stone or a puddle is further than this from its center.
pub fn reach(area: Disc) -> u32 { u32(area.radius + area.radius / 4 + 1) }

// How far the outline of a stone or a puddle is from its center, along a unit vector.
// The lumps only go outward, so stones whose discs overlap make a wall with no gap.
// This is all in F64s, since a large radius would magnify an F32's rounding into steps.
pub fn lumpy_radius(area: Disc, heading: Vec2<F64>) -> F64 {
  height = fine_noise(heading * 1.3 + area.center().point().to_f64() * 0.37)
  F64(area.radius) * (1 + bulge * eased((height - 0.15) / 0.7))
}

// The same as `noise`, which is only asked for its heights at whole numbers, where an F32 is exact.
fn fine_noise(at: Vec2<F64>) -> F64 {
  corner = vec2(at.x.floor(), at.y.floor())
  (across, down) = (eased(at.x - corner.x), eased(at.y - corner.y))
  [top, bottom] = arrays.map([corner.y, corner.y + 1], y => {
    left = F64(noise(vec2(corner.x, y).to_f32()))
    right = F64(noise(vec2(corner.x + 1, y).to_f32()))
    left + (right - left) * across
  })

  top + (bottom - top) * down
}

// Goes smoothly from 0 to 1 as the share does, and is level outside that range.
fn eased(share: F64) -> F64 {
  inside = share.clamp(0, 1)
  inside * inside * (3 - 2 * inside)
}

// How far inside the lumpy outline of a stone or a puddle a point is. It's negative outside.
pub fn depth(area: Disc, point: Vec2<F32>) -> F32 {
  offset = point.to_f64() - area.center().point().to_f64()
  distance = offset.length()
  F32(lumpy_radius(area, if distance > 0 { offset / distance } else { offset }) - distance)
}

// Whether the pixel is part of the stone or the puddle that was placed on this disc.
pub fn covers(area: Disc, pixel: Pixel) -> Bool {
  claim if area.covers(pixel) { result }
  claim if result { area.is_near(pixel, reach(area)) }

  area.covers(pixel) or (area.is_near(pixel, reach(area)) and depth(area, pixel.point()) >= 0)
}

pub spec fn is_blocked(scene: Scene, step: Int, pixel: Pixel) -> Bool {
  scene.stones.any(stone => covers(stone, pixel))
    or scene.puddles.any(puddle => is_scheduled(puddle, step) and covers(puddle.area, pixel))
}

// Whether the pixel is in the picture and off every stone. It may be under water.
pub spec fn is_on_soil(scene: Scene, pixel: Pixel) -> Bool {
  scene.size.contains(pixel) and not scene.stones.any(stone => covers(stone, pixel))
}

pub spec fn is_scheduled(puddle: Puddle, step: Int) -> Bool {
  puddle.appears <= step and not (puddle.dries is some(dries) and dries <= step)
}

pub spec fn fits(mask: Mask, size: Extent) -> Bool {
  mask.size == size.height and every row in mask { row.size == size.width }
}

fn stands(puddle: Puddle, step: Int) -> Bool {
  claim result == is_scheduled(puddle, step)

  if puddle.dries is some(dries) { puddle.appears <= step < dries } else { puddle.appears <= step }
}

// Whether the puddle stands at any of the steps `start..end`.
pub fn stands_during(puddle: Puddle, start: Int, end: Int) -> Bool {
  claim result == any step in start..end { is_scheduled(puddle, step) }

  earliest = max(puddle.appears, start)
  earliest < end and stands(puddle, earliest)
}

// Whether a puddle appears or dries as this step begins.
pub fn change_at(scene: Scene, step: Int) -> Bool {
  claim if not result {
    every pixel: Pixel {
      is_blocked(scene, step, pixel) == is_blocked(scene, step - 1, pixel)
    }
  }

  scene.puddles.any(puddle => puddle.appears == step or puddle.dries == step)
}

// Marks the pixels that are blocked during this step.
pub fn mask_at(scene: Scene, step: Int) -> Mask {
  claim fits(result, scene.size)
  claim every y in 0..scene.size.height {
    every x in 0..scene.size.width { result[y][x] == is_blocked(scene, step, Pixel { x, y }) }
  }

  List.filled_by(scene.size.height, y => blocked_row(scene, step, y))
}

// Marks the pixels that are blocked at every one of the steps `start..end`.
pub fn mask_throughout(scene: Scene, start: Int, end: Int) -> Mask {
  require start < end
  claim marks_throughout(result, scene, start, end)

  var mask = mask_at(scene, start)
  for step in start + 1..end {
    invariant marks_throughout(mask, scene, start, step)

    if change_at(scene, step) { mask = overlap(mask, mask_at(scene, step), scene.size) }
  }

  mask
}

pub spec fn marks_throughout(mask: Mask, scene: Scene, start: Int, end: Int) -> Bool {
  fits(mask, scene.size) and every pixel: Pixel {
    if scene.size.contains(pixel) {
      mask[pixel.y][pixel.x] == every step in start..end { is_blocked(scene, step, pixel) }
    }
  }
}

fn overlap(a: Mask, b: Mask, size: Extent) -> Mask {
  List.filled_by(size.height, y => List.filled_by(size.width, x => a[y][x] and b[y][x]))
}

fn blocked_row(scene: Scene, step: Int, y: Int) -> List<Bool> {
  claim result.size == scene.size.width
  claim every x in 0..result.size { result[x] == is_blocked(scene, step, Pixel { x, y }) }

  var row = List.filled(scene.size.width, false)
  for stone in scene.stones { mark(edit row, y, stone) }
  for puddle in scene.puddles {
    if stands(puddle, step) { mark(edit row, y, puddle.area) }
  }

  row
}

fn mark(edit row: [Bool], y: Int, area: Disc) {
  claim every x in 0..row.size { row[x] == ((old row)[x] or covers(area, Pixel { x, y })) }

  if not area.is_near(Pixel { x: area.x, y }, reach(area)) { return }
  for x in max(area.x - reach(area), 0)..min(area.x + reach(area) + 1, row.size) {
    if covers(area, Pixel { x, y }) { row[x] = true }
  }
}

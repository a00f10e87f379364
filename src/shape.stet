// The lumpy shape of a stone or a puddle. A scene only gives a disc, and the shape swells past that
// by the height of the noise along a small loop, which lies somewhere else for each center.
import shading { noise }
import vectors { Vec2, vec2 }
import ./geometry { Disc, Pixel }

// The highest lump stands out by the disc's radius divided by this.
const radius_per_lump = 4

// How far the loop moves through the noise, whose bumps are 1 apart, if the center moves a pixel.
// It's no whole number, so that neighbors look unalike. Nothing else depends on it.
const loop_shift: F64 = 0.37

// A larger loop passes more bumps, and so makes more lumps.
const loop_radius: F64 = 1.3

// A shape keeps a square table of the heights around its loop, with this many on a side. The loop's
// center is from `table_margin` to one more than that inside the first row and column.
const table_side = 5
const table_margin: F64 = 1.5

// So these three depend on each other, since the loop has to stay inside the table.
expect loop_radius <= table_margin and table_margin + 1 + loop_radius <= F64(table_side - 1)

// Noise is seldom near 0 or 1, so its middle is stretched: a lump begins at `lump_foot`, and is
// highest at `lump_rise` above that. These only decide the look, since a lump is kept from 0 to 1.
const lump_foot: F64 = 0.15
const lump_rise: F64 = 0.7

// `heights` has the noise at whole numbers, and `middle` is the loop's center among them. The rest
// is worked out in F64s, since a large radius would magnify an F32's rounding into steps.
pub type Shape {
  pub readonly area: Disc,
  middle: Vec2<F64>,
  heights: [[F32; table_side]; table_side],
}

// No part of the shape on this disc is further than this from its center.
pub fn reach(area: Disc) -> u32 { u32(area.radius + area.radius / radius_per_lump + 1) }

pub fn Shape.of(area: Disc) -> Shape {
  claim result.area == area

  center = area.center().point().to_f64() * loop_shift
  corner = center.map(each => (each - table_margin).floor())
  var heights = [[F32(0); table_side]; table_side]
  for y in 0..table_side {
    for x in 0..table_side {
      heights[y][x] = noise((corner + vec2(F64(x), F64(y))).to_f32())
    }
  }

  Shape { area, middle: center - corner, heights }
}

// How far the outline is from the center, along a unit vector. The lumps only go outward, so stones
// whose discs overlap make a wall with no gap.
pub fn Shape.radius(self, heading: Vec2<F64>) -> F64 {
  lump = eased((@height(@middle + heading * loop_radius) - lump_foot) / lump_rise)
  F64(@area.radius) * (1 + lump / radius_per_lump)
}

// Blends the four heights around a place, as `noise` does.
fn Shape.height(self, at: Vec2<F64>) -> F64 {
  x = at.x.floor().to_int_clamped(0, table_side - 2)
  y = at.y.floor().to_int_clamped(0, table_side - 2)
  left = vec2(@heights[y][x], @heights[y + 1][x]).to_f64()
  right = vec2(@heights[y][x + 1], @heights[y + 1][x + 1]).to_f64()
  column = left.mix(right, eased(at.x - F64(x)))
  column.x + (column.y - column.x) * eased(at.y - F64(y))
}

// Goes smoothly from 0 to 1 as the share does, and is level outside that range.
fn eased(share: F64) -> F64 {
  inside = share.clamp(0, 1)
  inside * inside * (3 - 2 * inside)
}

// How far inside the outline a point is. It's negative outside.
pub fn Shape.depth(self, point: Vec2<F32>) -> F32 {
  offset = point.to_f64() - @area.center().point().to_f64()
  distance = offset.length()
  F32(@radius(if distance > 0 { offset / distance } else { offset }) - distance)
}

// Whether the pixel is under the stone or the puddle, lumps and all.
pub fn Shape.covers(self, pixel: Pixel) -> Bool {
  claim if @area.contains(pixel) { result }
  claim if result { @area.is_near(pixel, reach(@area)) }

  @area.contains(pixel) or (@area.is_near(pixel, reach(@area)) and @depth(pixel.point()) >= 0)
}

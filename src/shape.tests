import math
import ./geometry { Coordinate }

type LargeRadius = Int where 100 <= it <= 65_535

// Lumps bend an edge by at most 20 / radius. The 0.001 is a tenth of a pixel at the largest zoom.
test "an edge bends no more sharply than its lumps do, at any place and radius" (
  x: Coordinate,
  y: Coordinate,
  radius: LargeRadius,
  turn: u8,
) {
  shape = Shape.of(Disc { x, y, radius })
  heading = shading.direction(math.tau * F32(turn) / 256)
  on_circle = shape.area.center().point() + heading * F32(radius)
  on_edge = (on_circle + heading * shape.depth(on_circle)).map(shading.round)
  stride = each(shading.vec2(1, 0), shading.vec2(0, 1))
  depths = List.filled_by(50, index => shape.depth(on_edge + stride * F32(index - 25)))
  for at in 1..depths.size - 1 {
    expect (depths[at - 1] - 2 * depths[at] + depths[at + 1]).abs() <= 20 / F32(radius) + 0.001
  }
}

test "a shape's lumps follow the noise, where an F32 is precise enough to tell" (
  x: i8,
  y: i8,
  turn: u8,
) {
  area = Disc { x, y, radius: 100 }
  heading = shading.direction(math.tau * F32(turn) / 256)
  lump = shading.smoothstep(0.15, 0.85, noise(heading * 1.3 + area.center().point() * 0.37))
  expect (Shape.of(area).radius(heading.to_f64()) - F64(100 + 25 * lump)).abs() < 0.01
}

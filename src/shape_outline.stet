// Traces the shape of a stone or a puddle as a polygon, for its guide in trails.svg.
import math { tau }
import vectors { Vec2, vec2 }
import ./geometry { Disc, Vertex, units_per_pixel }
import ./shape { Shape }

// An outline is sampled this many times for each pixel of its radius, which is every half pixel.
const samples_per_radius = 16

// A sample is left out if the outline passes within this many pixels of it anyway.
const tolerance: F64 = 0.03

// The closed, lumpy outline of the stone or the puddle that was placed on this disc.
pub fn lumpy_outline(area: Disc) -> List<Vertex> {
  (shape, count) = (Shape.of(area), samples_per_radius * area.radius)
  offsets = List.filled_by(count + 1, index => {
    angle = tau * F64(index) / F64(count)
    heading = vec2(angle.cos(), angle.sin())
    heading * shape.radius(heading)
  })

  middle = area.center().middle()
  thinned(offsets)
    .map(offset => Vertex { x: middle.x + in_units(offset.x), y: middle.y + in_units(offset.y) })
}

fn in_units(pixels: F64) -> Int {
  (pixels * units_per_pixel).round().to_int() else panic("an outline's radius is finite")
}

// Simplifies a line by the Douglas-Peucker method, and returns the start of each side that's left.
fn thinned(line: [Vec2<F64>]) -> List<Vec2<F64>> {
  (first, last) = (line[0], line[line.size - 1])
  furthest =
    line.find_max_by(point => distance_to_side(point, first, last)) else panic("a line has points")
  if distance_to_side(line[furthest], first, last) <= tolerance { return [first] }
  thinned(line[..furthest + 1]) + thinned(line[furthest..])
}

fn distance_to_side(point: Vec2<F64>, from: Vec2<F64>, to: Vec2<F64>) -> F64 {
  (offset, side) = (point - from, to - from)
  if from == to { return offset.length() }
  (offset - side * (offset.dot(side) / side.length_squared()).clamp(0, 1)).length()
}

// Plain geometry for checking outlines, which shares no code with what draws them.
import vectors { Vec2, vec2 }
import ../geometry { Vertex }

// A point in the view box, in pixels.
pub type Point = Vec2<F64>

pub fn point_of(vertex: Vertex) -> Point { vec2(F64(vertex.x), F64(vertex.y)) / 100 }

pub fn center_of(x: Int, y: Int) -> Point { vec2(F64(x) + 0.5, F64(y) + 0.5) }

// How many times the outlines go clockwise around the point. Either fill rule inks 1, and not 0.
pub fn winding(outlines: [List<Point>], point: Point) -> Int {
  var turns = 0
  for outline in outlines {
    for index, from in outline {
      to = outline[(index + 1) % outline.size]
      if from.y <= point.y < to.y and (to - from).cross(point - from) > 0 { turns += 1 }
      if to.y <= point.y < from.y and (to - from).cross(point - from) < 0 { turns -= 1 }
    }
  }

  turns
}

// How far the point is from the nearest side of a closed outline.
pub fn distance_to(outline: [Point], point: Point) -> F64 {
  var nearest = F64.infinity()
  for index, from in outline {
    side = outline[(index + 1) % outline.size] - from
    share = if side.length() == 0 { 0.0 } else { (point - from).dot(side) / side.length_squared() }
    nearest = min(nearest, (from + side * share.clamp(0, 1) - point).length())
  }

  nearest
}

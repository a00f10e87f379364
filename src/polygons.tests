// Plain geometry for checking outlines, which shares no code with what draws them.
import vectors { Vec2, vec2 }
import ./geometry { Vertex }

// A place in the view box, in pixels.
pub type Place = Vec2<F64>

pub fn place_of(vertex: Vertex) -> Place { vec2(F64(vertex.x), F64(vertex.y)) / 100 }

pub fn center_of(x: Int, y: Int) -> Place { vec2(F64(x) + 0.5, F64(y) + 0.5) }

// How many times the outlines go clockwise around the place. Either fill rule inks 1, and not 0.
pub fn winding(outlines: [List<Place>], place: Place) -> Int {
  var turns = 0
  for outline in outlines {
    for index, from in outline {
      to = outline[(index + 1) % outline.size]
      if from.y <= place.y < to.y and (to - from).cross(place - from) > 0 { turns += 1 }
      if to.y <= place.y < from.y and (to - from).cross(place - from) < 0 { turns -= 1 }
    }
  }

  turns
}

// How far the place is from the nearest side of a closed outline.
pub fn distance_to(outline: [Place], place: Place) -> F64 {
  var nearest = F64.infinity()
  for index, from in outline {
    side = outline[(index + 1) % outline.size] - from
    share = if side.length() == 0 { 0.0 } else { (place - from).dot(side) / side.length_squared() }
    nearest = min(nearest, (from + side * share.clamp(0, 1) - place).length())
  }

  nearest
}

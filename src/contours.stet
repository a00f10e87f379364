// Traces the outlines of the pixels that are inked in a tone.
part proofs/contours

import ./exposure { Exposure }
import ./geometry { Extent, Pixel, Vertex, units_per_pixel }
import ./ink { Ink }

// An outline keeps this many units from each pixel's center, so that a viewer's rounding can't put
// a center on the wrong side of it.
const clearance = 5

table Side | across: Int | down: Int {
  top      | 0           | -1
  right    | 1           | 0
  bottom   | 0           | 1
  left     | -1          | 0
}

table clockwise(side: Side) -> Side {
  :top    => :right
  :right  => :bottom
  :bottom => :left
  :left   => :top
}

fn counterclockwise(side: Side) -> Side { clockwise(clockwise(clockwise(side))) }

fn neighbor(pixel: Pixel, side: Side) -> Pixel {
  Pixel { x: pixel.x + side.across, y: pixel.y + side.down }
}

// A side of an inked pixel that has a clear pixel beyond it.
data Edge { pixel: Pixel, side: Side }

// Whether the line from `upper` runs down past the pixel's center, to the left of it.
spec fn descends_left_of(upper: Vertex, lower: Vertex, pixel: Pixel) -> Bool {
  (x, y) = (100 * pixel.x + 50, 100 * pixel.y + 50)
  upper.y <= y < lower.y
    and (lower.x - upper.x) * (y - upper.y) < (x - upper.x) * (lower.y - upper.y)
}

spec fn crossing(from: Vertex, to: Vertex, pixel: Pixel) -> Int {
  Int(descends_left_of(to, from, pixel)) - Int(descends_left_of(from, to, pixel))
}

// How many times a closed outline goes clockwise around the pixel's center.
pub spec fn turns_around(outline: [Vertex], pixel: Pixel) -> Int {
  last = outline.last() else return 0
  crossing(last, outline[0], pixel) + crossings_along(outline, pixel)
}

spec fn crossings_along(line: [Vertex], pixel: Pixel) -> Int {
  if line.size < 2 { return 0 }
  last = line.size - 1
  crossings_along(line[..last], pixel) + crossing(line[last - 1], line[last], pixel)
}

// Returns closed outlines that run clockwise around the ink, and the other way around its holes.
// The exposure only decides where they pass between two pixels' centers.
pub fn outlines(ink: Ink, exposure: Exposure) -> List<List<Vertex>> {
  // They go once around the center of each inked pixel, and around no other's.
  claim every pixel: Pixel {
    if ink.size.contains(pixel) {
      result.sum(outline => turns_around(outline, pixel)) == Int(ink.covers(pixel))
    }
  }

  found = rings(ink)
  traced = found.map(ring => ring.map(edge => vertex_at(ink, exposure, edge)))
  prove every pixel: Pixel {
    if ink.size.contains(pixel) {
      traced.sum(outline => turns_around(outline, pixel)) == Int(ink.covers(pixel))
    }
  } by {
    if ink.size.contains(pixel) { wind_around_the_ink(ink, found, traced, pixel) }
  }

  traced
}

// The outermost pixels are repeated once outside the picture, and the outlines are then cut back to
// it. So ink meets the border squarely, and fills the picture's corners.
fn is_inked(ink: Ink, pixel: Pixel) -> Bool {
  claim result == has_ink(ink, pixel.x, pixel.y)

  -1 <= pixel.x <= ink.size.width
    and -1 <= pixel.y <= ink.size.height
    and ink.covers(nearest_in(ink.size, pixel))
}

fn nearest_in(size: Extent, pixel: Pixel) -> Pixel {
  Pixel { x: pixel.x.clamp(0, size.width - 1), y: pixel.y.clamp(0, size.height - 1) }
}

fn all_edges(ink: Ink) -> Set<Edge> {
  claim every edge: Edge { result.has(edge) == is_edge(ink, edge) }

  var edges = Set<Edge>()
  for y in -1..ink.size.height + 1 {
    for x in -1..ink.size.width + 1 {
      invariant every edge: Edge {
        is_before = edge.pixel.y < y or (edge.pixel.y == y and edge.pixel.x < x)
        edges.has(edge) == (is_edge(ink, edge) and is_before)
      }

      pixel = Pixel { x, y }
      if is_inked(ink, pixel) { add_edges(ink, pixel, edit edges) }
    }
  }

  edges
}

fn add_edges(ink: Ink, pixel: Pixel, edit edges: Set<Edge>) {
  proved require has_ink(ink, pixel.x, pixel.y)
  claim every edge: Edge {
    edges.has(edge) == ((old edges).has(edge) or (edge.pixel == pixel and is_edge(ink, edge)))
  }

  for index, side in Side.all {
    invariant every edge: Edge {
      is_done = edge.pixel == pixel and Int(edge.side) < index
      edges.has(edge) == ((old edges).has(edge) or (is_done and is_edge(ink, edge)))
    }

    if not is_inked(ink, neighbor(pixel, side)) { edges.add(Edge { pixel, side }) }
  }
}

// Joins all the edges end to end.
fn rings(ink: Ink) -> List<List<Edge>> {
  claim every ring in result { is_ring(ink, ring) }
  claim every edge: Edge { uses_of(edge, result) == Int(is_edge(ink, edge)) }

  var unused = all_edges(ink), found = List<List<Edge>>()
  while not unused.is_empty() {
    invariant every edge: Edge {
      uses_of(edge, found) + Int(unused.has(edge)) == Int(is_edge(ink, edge))
    }

    found.push(take_ring(ink, edit unused))
  }

  found
}

fn take_ring(ink: Ink, edit unused: Set<Edge>) -> List<Edge> {
  proved require not unused.is_empty() and has_whole_rings(ink, unused)
  claim is_ring(ink, result) and has_whole_rings(ink, unused)
  claim every edge: Edge {
    result.count_of(edge) + Int(unused.has(edge)) == Int((old unused).has(edge))
  }

  start = unused.key_at(0)
  var ring = List<Edge>(), edge = start
  while unused.swap_remove(edge) {
    invariant every other: Edge {
      ring.count_of(other) + Int(unused.has(other)) == Int((old unused).has(other))
    }

    invariant every i in 1..ring.size { leads_to(ink, ring[i - 1], ring[i]) }
    invariant if ring.last() is some(last) {
      ring[0] == start and leads_to(ink, last, edge) and not unused.has(last)
    } else {
      edge == start and unused.has(start) and has_whole_rings(ink, unused)
    }

    invariant unused.has(edge) or edge == start
    invariant every from: Edge, to: Edge {
      if unused.has(from) and leads_to(ink, from, to) { unused.has(to) or to == start }
    }

    ring.push(edge)
    edge = next_edge(ink, edge)
  }

  ring
}

// Walks on with the ink to the right. It turns right wherever it can, which keeps apart two pixels
// that only touch at a corner.
fn next_edge(ink: Ink, edge: Edge) -> Edge {
  proved require is_edge(ink, edge)
  claim leads_to(ink, edge, result)

  ahead = neighbor(edge.pixel, clockwise(edge.side))
  if not is_inked(ink, ahead) { return Edge { ..edge, side: clockwise(edge.side) } }
  ahead_left = neighbor(ahead, edge.side)
  if not is_inked(ink, ahead_left) { return Edge { ..edge, pixel: ahead } }
  Edge { pixel: ahead_left, side: counterclockwise(edge.side) }
}

// Where the outline passes between the centers of an edge's two pixels.
fn vertex_at(ink: Ink, exposure: Exposure, edge: Edge) -> Vertex {
  claim lies_on(result, edge, ink.size)

  (middle, distance) = (edge.pixel.middle(), ink_reach(ink, exposure, edge))
  Vertex {
    x: (middle.x + edge.side.across * distance).clamp(0, ink.size.width * units_per_pixel),
    y: (middle.y + edge.side.down * distance).clamp(0, ink.size.height * units_per_pixel),
  }
}

// How far from the inked pixel's center the scent falls to the tone, if it changes evenly on the
// way to the clear pixel's. A pixel with no scent may be a stone or water, so ink stops at its
// side.
fn ink_reach(ink: Ink, exposure: Exposure, edge: Edge) -> Int {
  claim 5 <= result <= 95

  clear = nearest_in(ink.size, neighbor(edge.pixel, edge.side))
  if ink.covers(clear) { return clearance }  // This edge is on the outside of a repeated pixel.
  above = exposure.surplus(nearest_in(ink.size, edge.pixel), ink.tone)
  below = -exposure.surplus(clear, ink.tone)
  if above < 0 { return clearance }  // A pinhole was filled here, up to a stone or water.
  limit = if exposure.has_scent(clear) { units_per_pixel - clearance } else { units_per_pixel / 2 }
  (units_per_pixel * above / (above + below)).clamp(clearance, limit)
}

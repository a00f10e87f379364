// The terms and the lemmas behind the claims in contours.stet.
part of contours

spec fn has_ink(ink: Ink, x: Int, y: Int) -> Bool {
  opaque

  claim if result { -1 <= x <= ink.size.width and -1 <= y <= ink.size.height }

  Extent { width, height } = ink.size
  nearest = Pixel { x: max(0, min(x, width - 1)), y: max(0, min(y, height - 1)) }
  -1 <= x <= width and -1 <= y <= height and ink.covers(nearest)
}

spec fn is_edge(ink: Ink, edge: Edge) -> Bool {
  has_ink(ink, edge.pixel.x, edge.pixel.y)
    and not has_ink(ink, edge.pixel.x + edge.side.across, edge.pixel.y + edge.side.down)
}

// An outline goes around its pixel's corner, straight on, or into a corner between three pixels.
spec fn leads_to(ink: Ink, from: Edge, to: Edge) -> Bool {
  (across, down) = (to.pixel.x - from.pixel.x, to.pixel.y - from.pixel.y)
  heading = clockwise(from.side)
  is_edge(ink, from)
    and is_edge(ink, to)
    and if to.side == heading {
      across == 0 and down == 0
    } else if to.side == from.side {
      across == heading.across and down == heading.down
    } else {
      clockwise(to.side) == from.side
        and across == heading.across + from.side.across
        and down == heading.down + from.side.down
        and has_ink(ink, from.pixel.x + heading.across, from.pixel.y + heading.down)
    }
}

proof fn rings_never_merge(ink: Ink, a: Edge, b: Edge, to: Edge) {
  about leads_to(ink, a, to), leads_to(ink, b, to)
  claim if leads_to(ink, a, to) and leads_to(ink, b, to) { a == b }
}

spec fn is_ring(ink: Ink, ring: [Edge]) -> Bool {
  ring.size > 0
    and leads_to(ink, ring[ring.size - 1], ring[0])
    and every i in 1..ring.size { leads_to(ink, ring[i - 1], ring[i]) }
}

spec fn has_whole_rings(ink: Ink, edges: Set<Edge>) -> Bool {
  (every edge: Edge {
    if edges.has(edge) { is_edge(ink, edge) }
  })
    and every from: Edge, to: Edge {
      if edges.has(from) and leads_to(ink, from, to) { edges.has(to) }
    }
}

spec fn uses_of(edge: Edge, found: [List<Edge>]) -> Int { found.sum(ring => ring.count_of(edge)) }

// Whether a coordinate is strictly between the center of a row or a column and the next one by
// `step`, or on that center if `step` is 0, once it's cut back to the picture.
spec fn is_between(coordinate: Int, index: Int, step: Int, length: Int) -> Bool {
  low = 100 * index + 50 + min(step, 99 * step)
  high = 100 * index + 50 + max(step, 99 * step)
  min(low, 100 * length) <= coordinate <= max(high, 0)
}

spec fn lies_on(vertex: Vertex, edge: Edge, size: Extent) -> Bool {
  is_between(vertex.x, edge.pixel.x, edge.side.across, size.width)
    and is_between(vertex.y, edge.pixel.y, edge.side.down, size.height)
}

spec fn follows(line: [Vertex], edges: [Edge], size: Extent) -> Bool {
  line.size == edges.size and every i in 0..edges.size { lies_on(line[i], edges[i], size) }
}

// Walk along a pixel's row from the left, as far as its center. The outlines cross that walk upward
// wherever it enters the ink, and downward wherever it leaves. So it has entered once more than it
// has left just if it ends in the ink.
spec fn enters(edge: Edge, x: Int, y: Int) -> Bool {
  edge.side == :left and edge.pixel.y == y and edge.pixel.x <= x
}

spec fn leaves(edge: Edge, x: Int, y: Int) -> Bool {
  edge.side == :right and edge.pixel.y == y and edge.pixel.x < x
}

spec fn balance(edges: [Edge], x: Int, y: Int) -> Int {
  edges.count(edge => enters(edge, x, y)) - edges.count(edge => leaves(edge, x, y))
}

proof fn one_crossing(ink: Ink, from: Edge, to: Edge, start: Vertex, end: Vertex, pixel: Pixel) {
  require ink.size.contains(pixel), leads_to(ink, from, to)
  require lies_on(start, from, ink.size), lies_on(end, to, ink.size)
  claim descends_left_of(end, start, pixel) == enters(to, pixel.x, pixel.y)
  claim descends_left_of(start, end, pixel) == leaves(from, pixel.x, pixel.y)

  // A side that passes the center's level has its upper end on that level.
  level = 100 * pixel.y + 50
  prove (end.y <= level < start.y) == (to.side == :left and to.pixel.y == pixel.y)
  prove (start.y <= level < end.y) == (from.side == :right and from.pixel.y == pixel.y)

  // So that end decides whether it passes to the left, on the way up or on the way down.
  descent_from_level(end, start, pixel)
  descent_from_level(start, end, pixel)
}

proof fn descent_from_level(upper: Vertex, lower: Vertex, pixel: Pixel) {
  claim if upper.y == 100 * pixel.y + 50 and upper.y < lower.y {
    descends_left_of(upper, lower, pixel) == (upper.x < 100 * pixel.x + 50)
  }
}

proof fn crossings_of_line(ink: Ink, edges: [Edge], line: [Vertex], pixel: Pixel) {
  require ink.size.contains(pixel), edges.size > 0, follows(line, edges, ink.size)
  require every i in 1..edges.size { leads_to(ink, edges[i - 1], edges[i]) }
  claim crossings_along(line, pixel)
    == balance(edges, pixel.x, pixel.y)
      - Int(enters(edges[0], pixel.x, pixel.y))
      + Int(leaves(edges[edges.size - 1], pixel.x, pixel.y))

  last = edges.size - 1
  if last > 0 {
    crossings_of_line(ink, edges[..last], line[..last], pixel)
    one_crossing(ink, edges[last - 1], edges[last], line[last - 1], line[last], pixel)
  }
}

proof fn turns_of_ring(ink: Ink, ring: [Edge], outline: [Vertex], pixel: Pixel) {
  require ink.size.contains(pixel), is_ring(ink, ring), follows(outline, ring, ink.size)
  claim turns_around(outline, pixel) == balance(ring, pixel.x, pixel.y)

  last = ring.size - 1
  crossings_of_line(ink, ring, outline, pixel)
  one_crossing(ink, ring[last], ring[0], outline[last], outline[0], pixel)
}

proof fn turns_of_rings(ink: Ink, found: [List<Edge>], traced: [List<Vertex>], pixel: Pixel) {
  require ink.size.contains(pixel), traced.size == found.size
  require every i, ring in found { is_ring(ink, ring) and follows(traced[i], ring, ink.size) }

  claim traced.sum(outline => turns_around(outline, pixel))
    == total_balance(found, pixel.x, pixel.y)

  last = found.size - 1
  if last >= 0 {
    turns_of_rings(ink, found[..last], traced[..last], pixel)
    turns_of_ring(ink, found[last], traced[last], pixel)
  }
}

spec fn total_balance(found: [List<Edge>], x: Int, y: Int) -> Int {
  found.sum(ring => balance(ring, x, y))
}

// Whether these are the two sides that lie between a pixel's center and the one to its left.
spec fn are_back_to_back(exit: Edge, entry: Edge, x: Int, y: Int) -> Bool {
  exit.side == :right
    and exit.pixel.x == x - 1
    and exit.pixel.y == y
    and entry.side == :left
    and entry.pixel.x == x
    and entry.pixel.y == y
}

proof fn one_pixel_on(edges: [Edge], exit: Edge, entry: Edge, x: Int, y: Int) {
  require are_back_to_back(exit, entry, x, y)
  claim balance(edges, x, y)
    == balance(edges, x - 1, y) + edges.count_of(entry) - edges.count_of(exit)
}

proof fn one_pixel_on_in_all(found: [List<Edge>], exit: Edge, entry: Edge, x: Int, y: Int) {
  require are_back_to_back(exit, entry, x, y)
  claim total_balance(found, x, y)
    == total_balance(found, x - 1, y) + uses_of(entry, found) - uses_of(exit, found)

  if found.last() is some(ring) {
    one_pixel_on_in_all(found[..found.size - 1], exit, entry, x, y)
    one_pixel_on(ring, exit, entry, x, y)
  }
}

proof fn balance_is_ink(ink: Ink, found: [List<Edge>], x: Int, y: Int) {
  require -2 <= x < ink.size.width, 0 <= y < ink.size.height
  require every ring in found { is_ring(ink, ring) }
  require every edge: Edge { uses_of(edge, found) == Int(is_edge(ink, edge)) }
  decreases x + 2
  claim total_balance(found, x, y) == Int(has_ink(ink, x, y))

  if x > -2 {
    exit = Edge { pixel: Pixel { x: x - 1, y }, side: :right }
    entry = Edge { pixel: Pixel { x, y }, side: :left }
    balance_is_ink(ink, found, x - 1, y)
    one_pixel_on_in_all(found, exit, entry, x, y)
  }
}

proof fn wind_around_the_ink(ink: Ink, found: [List<Edge>], traced: [List<Vertex>], pixel: Pixel) {
  require ink.size.contains(pixel), traced.size == found.size
  require every i, ring in found { is_ring(ink, ring) and follows(traced[i], ring, ink.size) }

  require every edge: Edge { uses_of(edge, found) == Int(is_edge(ink, edge)) }
  claim traced.sum(outline => turns_around(outline, pixel)) == Int(ink.covers(pixel))

  turns_of_rings(ink, found, traced, pixel)
  balance_is_ink(ink, found, pixel.x, pixel.y)
}

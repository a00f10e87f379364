// The terms and the lemmas behind the claims in contours.stet.
part of contours

spec fn has_ink(exposure: Exposure, tone: Strength, x: Int, y: Int) -> Bool {
  opaque

  claim if result {
    -1 <= x <= exposure.size.width and -1 <= y <= exposure.size.height
  }

  Extent { width, height } = exposure.size
  nearest = Pixel { x: max(0, min(x, width - 1)), y: max(0, min(y, height - 1)) }
  -1 <= x <= width and -1 <= y <= height and exposure.reaches(nearest, tone)
}

spec fn is_edge(exposure: Exposure, tone: Strength, edge: Edge) -> Bool {
  has_ink(exposure, tone, edge.pixel.x, edge.pixel.y)
    and not has_ink(exposure, tone, edge.pixel.x + edge.side.across, edge.pixel.y + edge.side.down)
}

// An outline goes around its pixel's corner, straight on, or into a corner between three pixels.
spec fn leads_to(exposure: Exposure, tone: Strength, from: Edge, to: Edge) -> Bool {
  (across, down) = (to.pixel.x - from.pixel.x, to.pixel.y - from.pixel.y)
  heading = clockwise(from.side)
  is_edge(exposure, tone, from)
    and is_edge(exposure, tone, to)
    and if to.side == heading {
      across == 0 and down == 0
    } else if to.side == from.side {
      across == heading.across and down == heading.down
    } else {
      clockwise(to.side) == from.side
        and across == heading.across + from.side.across
        and down == heading.down + from.side.down
        and has_ink(exposure, tone, from.pixel.x + heading.across, from.pixel.y + heading.down)
    }
}

proof fn rings_never_merge(exposure: Exposure, tone: Strength, a: Edge, b: Edge, to: Edge) {
  about leads_to(exposure, tone, a, to), leads_to(exposure, tone, b, to)
  claim if leads_to(exposure, tone, a, to) and leads_to(exposure, tone, b, to) { a == b }
}

spec fn is_ring(exposure: Exposure, tone: Strength, ring: [Edge]) -> Bool {
  ring.size > 0
    and leads_to(exposure, tone, ring[ring.size - 1], ring[0])
    and every i in 1..ring.size { leads_to(exposure, tone, ring[i - 1], ring[i]) }
}

spec fn has_whole_rings(exposure: Exposure, tone: Strength, edges: Set<Edge>) -> Bool {
  (every edge: Edge {
    if edges.has(edge) { is_edge(exposure, tone, edge) }
  })
    and every from: Edge, to: Edge {
      if edges.has(from) and leads_to(exposure, tone, from, to) { edges.has(to) }
    }
}

spec fn uses_of(edge: Edge, found: [List<Edge>]) -> Int { found.sum(ring => ring.count_of(edge)) }

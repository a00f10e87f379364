// A slow, plain search for chains, which shares no code with links.stet.
import ../geometry { Disc }

fn is_inside(disc: Disc, x: Int, y: Int) -> Bool {
  (x - disc.x).pow(2) + (y - disc.y).pow(2) <= disc.radius.pow(2)
}

// How many pixels a shortest chain has, where `is_strong` has a row of flags for each y.
pub fn shortest_chain(is_strong: [List<Bool>], patch: Disc, nest: Disc) -> Int? {
  var strong = List<(Int, Int)>()
  for y, row in is_strong {
    for x, flag in row {
      if flag { strong.push((x, y)) }
    }
  }

  // These are the pixels that a chain of at most `size` can reach from the patch.
  var reached = Set.of(strong.filter(((x, y)) => is_inside(patch, x, y))), size = 1
  while not reached.any(((x, y)) => is_inside(nest, x, y)) {
    further = strong.filter(((x, y)) => {
      [(x, y), (x - 1, y), (x + 1, y), (x, y - 1), (x, y + 1)].any(near => reached.has(near))
    })

    if further.size == reached.size { return none }
    reached = Set.of(further)
    size += 1
  }

  size
}

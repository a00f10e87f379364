// Which patches a strong trail joins to the nest.
import ./geometry { Disc, Pixel }
import ./ground { Ground }

// A pixel is strongly scented if it has at least `strong` scent. Stones and water never count.
pub spec fn is_strong(ground: Ground, strong: Int, pixel: Pixel) -> Bool {
  ground.is_open(pixel) and ground.scent_at(pixel) >= strong
}

pub spec fn share_a_side(a: Pixel, b: Pixel) -> Bool { (a.x - b.x).abs() + (a.y - b.y).abs() == 1 }

// Whether these pixels are an unbroken, strongly scented chain from the patch to the nest.
pub spec fn is_chain(chain: [Pixel], ground: Ground, strong: Int, patch: Disc, nest: Disc) -> Bool {
  chain.size > 0
    and patch.contains(chain[0])
    and nest.contains(chain[chain.size - 1])
    and (every pixel in chain { is_strong(ground, strong, pixel) })
    and every i in 1..chain.size { share_a_side(chain[i - 1], chain[i]) }
}

// All that strong scent joins to the nest, nearest first. Each pixel leads to the next one on the
// way home, or to none if it's in the nest.
type Ways = Map<Pixel, Pixel?>

// Returns one of the shortest chains from each patch to the nest, or none for a patch that has
// none.
pub fn find_chains(ground: Ground, strong: Int, nest: Disc, patches: [Disc]) -> List<List<Pixel>?> {
  claim result.size == patches.size
  claim every index, patch in patches {
    if result[index] is some(chain) {
      is_chain(chain, ground, strong, patch, nest)
    } else {
      every chain: List<Pixel> { not is_chain(chain, ground, strong, patch, nest) }
    }
  }

  ways = flood(ground, strong, nest)
  var chains = List<List<Pixel>?>()
  for patch in patches { chains.push(chain_from(patch, ways, ground, strong, nest)) }
  chains
}

spec fn leads_home(ways: Ways, ground: Ground, strong: Int, nest: Disc) -> Bool {
  every pixel, way in ways {
    is_strong(ground, strong, pixel)
      and if way is some(next) {
        ways.has(next) and share_a_side(pixel, next)
      } else {
        nest.contains(pixel)
      }
  }
}

spec fn has_nest(ways: Ways, ground: Ground, strong: Int, nest: Disc) -> Bool {
  every pixel: Pixel {
    if nest.contains(pixel) and is_strong(ground, strong, pixel) { ways.has(pixel) }
  }
}

spec fn has_sides(ways: Ways, ground: Ground, strong: Int, pixel: Pixel) -> Bool {
  every side: Pixel {
    if share_a_side(side, pixel) and is_strong(ground, strong, side) { ways.has(side) }
  }
}

spec fn is_complete(ways: Ways, ground: Ground, strong: Int, nest: Disc) -> Bool {
  has_nest(ways, ground, strong, nest)
    and every pixel, _ in ways { has_sides(ways, ground, strong, pixel) }
}

// A breadth-first search from every strongly scented pixel of the nest.
fn flood(ground: Ground, strong: Int, nest: Disc) -> Ways {
  claim leads_home(result, ground, strong, nest) and is_complete(result, ground, strong, nest)

  var ways = starts(ground, strong, nest)
  var queue = ways.keys(), done = 0
  while done < queue.size {
    invariant 0 <= done <= queue.size and queue == ways.keys()
    invariant leads_home(ways, ground, strong, nest) and has_nest(ways, ground, strong, nest)
    invariant every i in 0..done { has_sides(ways, ground, strong, queue[i]) }

    visit_sides(edit ways, edit queue, queue[done], ground, strong)
    done += 1
  }

  ways
}

fn visit_sides(
  edit ways: Ways,
  edit queue: List<Pixel>,
  pixel: Pixel,
  ground: Ground,
  strong: Int,
) {
  proved require queue == ways.keys()
  claim queue == ways.keys()
    and queue.size >= old queue.size
    and queue[..old queue.size] == old queue
  claim has_sides(ways, ground, strong, pixel)
  claim every known, way in old ways { ways.get(known) == some(way) }
  claim every added, way in ways {
    (old ways).has(added)
      or (way == pixel and share_a_side(added, pixel) and is_strong(ground, strong, added))
  }

  sides = [
    Pixel { ..pixel, x: pixel.x - 1 },
    Pixel { ..pixel, x: pixel.x + 1 },
    Pixel { ..pixel, y: pixel.y - 1 },
    Pixel { ..pixel, y: pixel.y + 1 },
  ]
  for index, side in sides {
    invariant every i in 0..index {
      if is_strong(ground, strong, sides[i]) { ways.has(sides[i]) }
    }

    if has_strong_scent(ground, strong, side) and not ways.has(side) {
      ways[side] = pixel
      queue.push(side)
    }
  }
}

fn starts(ground: Ground, strong: Int, nest: Disc) -> Ways {
  claim leads_home(result, ground, strong, nest) and has_nest(result, ground, strong, nest)

  var ways = Map<Pixel, Pixel?>()
  for y in 0..ground.size.height {
    for x in 0..ground.size.width {
      invariant every seen: Pixel {
        is_before = seen.y < y or (seen.y == y and seen.x < x)
        if is_before and nest.contains(seen) and is_strong(ground, strong, seen) { ways.has(seen) }
      }

      pixel = Pixel { x, y }
      if nest.contains(pixel) and has_strong_scent(ground, strong, pixel) { ways[pixel] = none }
    }
  }

  ways
}

fn has_strong_scent(ground: Ground, strong: Int, pixel: Pixel) -> Bool {
  ground.is_open(pixel) and ground.scent_at(pixel) >= strong
}

fn chain_from(patch: Disc, ways: Ways, ground: Ground, strong: Int, nest: Disc) -> List<Pixel>? {
  proved require leads_home(ways, ground, strong, nest) and is_complete(ways, ground, strong, nest)
  claim if result is some(chain) {
    is_chain(chain, ground, strong, patch, nest)
  } else {
    every chain: List<Pixel> { not is_chain(chain, ground, strong, patch, nest) }
  }

  for pixel, _ in ways {
    if patch.contains(pixel) { return way_home(pixel, ways, ground, strong, nest) }
  }

  prove every chain: List<Pixel> { not is_chain(chain, ground, strong, patch, nest) } by {
    if is_chain(chain, ground, strong, patch, nest) {
      prove every i in reverse 0..chain.size { ways.has(chain[i]) }
    }
  }

  none
}

fn way_home(from: Pixel, ways: Ways, ground: Ground, strong: Int, nest: Disc) -> List<Pixel> {
  proved require leads_home(ways, ground, strong, nest) and ways.has(from)
  claim result.size > 0 and result[0] == from and nest.contains(result[result.size - 1])
  claim every pixel in result { is_strong(ground, strong, pixel) }
  claim every i in 1..result.size { share_a_side(result[i - 1], result[i]) }

  var chain: List<Pixel> = [from], at = from
  while ways[at] is some(next) {
    chain.push(next)
    at = next
  }

  chain
}

// Cleans the specks and the pinholes out of the ink.
part proofs/crumbs

import ./geometry { Mask, Pixel, fits }
import ./ink { Ink }
import ./scene { CrumbLimit }

// A crumb is a small, whole group of pixels that are all inked or all clear.
table Crumb | is_inked: Bool | joins_at_corners: Bool {
  speck     | true           | false
  pinhole   | false          | true
}

// Whether a crumb of this kind could have the pixel. Only a speck may lie on the border.
spec fn may_have(crumb: Crumb, ink: Ink, pixel: Pixel) -> Bool {
  match crumb {
    :speck => ink.covers(pixel)
    :pinhole => {
      not ink.covers(pixel)
        and 0 < pixel.x < ink.size.width - 1
        and 0 < pixel.y < ink.size.height - 1
    }
  }
}

// Whether `other` is joined to a pixel of such a crumb.
spec fn joins(crumb: Crumb, ink: Ink, pixel: Pixel, other: Pixel) -> Bool {
  (across, down) = ((other.x - pixel.x).abs(), (other.y - pixel.y).abs())
  match crumb {
    :speck => ink.covers(other) and across + down <= 1
    :pinhole => not ink.covers(other) and across <= 1 and down <= 1
  }
}

// Whether the pixels make up whole groups, so that no other pixel is joined to them.
spec fn is_whole(pixels: [Pixel], crumb: Crumb, ink: Ink) -> Bool {
  every pixel in pixels {
    may_have(crumb, ink, pixel) and has_joined(pixels, pixel, crumb, ink)
  }
}

spec fn has_joined(pixels: [Pixel], pixel: Pixel, crumb: Crumb, ink: Ink) -> Bool {
  every other: Pixel {
    if joins(crumb, ink, pixel, other) { pixels.has(other) }
  }
}

spec fn is_in(crumb: Crumb, ink: Ink, limit: CrumbLimit, pixel: Pixel) -> Bool {
  any group: List<Pixel> {
    group.has(pixel) and group.size <= limit and is_whole(group, crumb, ink)
  }
}

// `blocked` marks where a stone or water stood for the whole period.
pub fn cleaned(take ink: Ink, limit: CrumbLimit, blocked: Mask) -> Ink {
  proved require fits(blocked, ink.size)
  claim result.size == (old ink).size and result.tone == (old ink).tone

  // Pinholes are judged on what's left once the specks are gone.
  claim result == with_pinholes_filled(without_specks(old ink, limit), limit, blocked)

  // No ink is added to a stone or water.
  claim every pixel: Pixel {
    if result.covers(pixel) and not (old ink).covers(pixel) { not blocked[pixel.y][pixel.x] }
  }

  with_pinholes_filled(without_specks(ink, limit), limit, blocked)
}

fn without_specks(take ink: Ink, limit: CrumbLimit) -> Ink {
  claim result.size == (old ink).size and result.tone == (old ink).tone
  claim every pixel: Pixel {
    result.covers(pixel) == ((old ink).covers(pixel) and not is_in(:speck, old ink, limit, pixel))
  }

  for pixel in pixels_in(:speck, ink, limit) { ink.set(pixel, false) }
  ink
}

fn with_pinholes_filled(take ink: Ink, limit: CrumbLimit, blocked: Mask) -> Ink {
  proved require fits(blocked, ink.size)
  claim result.size == (old ink).size and result.tone == (old ink).tone
  claim every pixel: Pixel {
    is_filled = is_in(:pinhole, old ink, limit, pixel) and not blocked[pixel.y][pixel.x]
    result.covers(pixel) == ((old ink).covers(pixel) or is_filled)
  }

  for pixel in pixels_in(:pinhole, ink, limit) {
    if not blocked[pixel.y][pixel.x] { ink.set(pixel, true) }
  }

  ink
}

fn pixels_in(crumb: Crumb, ink: Ink, limit: CrumbLimit) -> List<Pixel> {
  claim every pixel: Pixel { result.has(pixel) == is_in(crumb, ink, limit, pixel) }

  var found = List<Pixel>()
  for y in 0..ink.size.height {
    invariant has_those_before(found, Pixel { x: 0, y }, crumb, ink, limit)

    for x in 0..ink.size.width {
      invariant has_those_before(found, Pixel { x, y }, crumb, ink, limit)

      // Most pixels continue a run from the left, so they can't be the first of their group.
      begins_run = crumb.suits(ink, Pixel { x, y }) and not crumb.suits(ink, Pixel { x: x - 1, y })
      if begins_run and group_from(Pixel { x, y }, crumb, ink, limit) is some(group) {
        found.extend(group.keys())
      }
    }
  }

  found
}

// Returns the pixel's whole group, if that's a crumb and this is its first pixel in reading order.
// So each crumb is found once, and most searches in a large group end after a few pixels.
fn group_from(first: Pixel, crumb: Crumb, ink: Ink, limit: CrumbLimit) -> Set<Pixel>? {
  proved require ink.size.contains(first) and crumb.suits(ink, first)
  claim if result is some(group) {
    group.has(first) and group.size <= limit and is_whole(group.keys(), crumb, ink)
  } else if is_in(crumb, ink, limit, first) {
    any earlier: Pixel {
      is_before(earlier, first) and go_together(first, earlier, crumb, ink)
    }
  }

  var group = Set.of([first]), done = 0
  while done < group.size {
    invariant 0 <= done <= group.size and group.has(first)
    invariant done < group.size or group.size <= limit
    invariant every pixel in group {
      crumb.suits(ink, pixel) and go_together(first, pixel, crumb, ink)
    }

    invariant every at in 0..done {
      ink.size.contains(group.keys()[at]) and has_joined(group.keys(), group.keys()[at], crumb, ink)
    }

    proof stays_in_crumb(group, first, crumb, ink, limit)
    pixel = group.key_at(done)
    if group.size > limit or is_before(pixel, first) { return none }

    // All is clear outside the picture, so a clear group on the border leaks out of it.
    if not ink.size.contains(pixel) { return none }
    add_neighbors(edit group, pixel, crumb, ink)
    done += 1
  }

  proof is_whole_if_inside(group.keys(), crumb, ink)
  group
}

fn add_neighbors(edit group: Set<Pixel>, pixel: Pixel, crumb: Crumb, ink: Ink) {
  claim group.size >= old group.size and group.keys()[..old group.size] == old group.keys()
  claim every other: Pixel {
    group.has(other) == ((old group).has(other) or joins(crumb, ink, pixel, other))
  }

  for y in pixel.y - 1..pixel.y + 2 {
    for x in pixel.x - 1..pixel.x + 2 {
      is_joined = crumb.joins_at_corners or x == pixel.x or y == pixel.y
      if is_joined and crumb.suits(ink, Pixel { x, y }) { group.add(Pixel { x, y }) }
    }
  }
}

fn Crumb.suits(self, ink: Ink, pixel: Pixel) -> Bool { ink.covers(pixel) == @is_inked }

fn is_before(a: Pixel, b: Pixel) -> Bool { a.y < b.y or (a.y == b.y and a.x < b.x) }

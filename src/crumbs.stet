// Cleans the specks and the pinholes out of the ink.
import ./geometry { Pixel }
import ./ink { Ink }
import ./obstacles { Mask, fits }
import ./scene { CrumbLimit }

// A crumb is a small, whole group of pixels that are all inked or all clear.
table Crumb | is_inked: Bool | joins_at_corners: Bool {
  speck     | true           | false
  pinhole   | false          | true
}

// `blocked` marks where a stone or water stood for the whole period.
pub fn cleaned(take ink: Ink, limit: CrumbLimit, blocked: Mask) -> Ink {
  proved require fits(blocked, ink.size)
  claim result.size == (old ink).size and result.tone == (old ink).tone

  // No ink is added to a stone or water.
  claim every pixel: Pixel {
    if result.covers(pixel) and not (old ink).covers(pixel) { not blocked[pixel.y][pixel.x] }
  }

  with_pinholes_filled(without_specks(ink, limit), limit, blocked)
}

fn without_specks(take ink: Ink, limit: CrumbLimit) -> Ink {
  claim result.size == (old ink).size and result.tone == (old ink).tone
  claim every pixel: Pixel {
    if result.covers(pixel) { (old ink).covers(pixel) }
  }

  for pixel in pixels_in(:speck, ink, limit) { ink.set(pixel, false) }
  ink
}

fn with_pinholes_filled(take ink: Ink, limit: CrumbLimit, blocked: Mask) -> Ink {
  proved require fits(blocked, ink.size)
  claim result.size == (old ink).size and result.tone == (old ink).tone
  claim every pixel: Pixel {
    if result.covers(pixel) and not (old ink).covers(pixel) { not blocked[pixel.y][pixel.x] }
  }

  for pixel in pixels_in(:pinhole, ink, limit) {
    if not blocked[pixel.y][pixel.x] { ink.set(pixel, true) }
  }

  ink
}

fn pixels_in(crumb: Crumb, ink: Ink, limit: CrumbLimit) -> List<Pixel> {
  var found = List<Pixel>()
  for y in 0..ink.size.height {
    for x in 0..ink.size.width {
      // Most pixels continue a run from the left, so they can't be the first of their group.
      begins_run = crumb.suits(ink, Pixel { x, y }) and not crumb.suits(ink, Pixel { x: x - 1, y })
      if begins_run and group_from(Pixel { x, y }, crumb, ink, limit) is some(group) {
        found.extend(group.keys())
      }
    }
  }

  found
}

// Returns the pixel's whole group, if that's a crumb and this is its first pixel in reading order.
// So each crumb is found once, and most searches in a large group end after a few pixels.
fn group_from(first: Pixel, crumb: Crumb, ink: Ink, limit: CrumbLimit) -> Set<Pixel>? {
  var group = Set.of([first]), done = 0
  while done < group.size {
    pixel = group.key_at(done)
    if group.size > limit or is_before(pixel, first) { return none }

    // All is clear outside the picture, so a clear group on the border leaks out of it.
    if not ink.size.contains(pixel) { return none }
    add_neighbors(edit group, pixel, crumb, ink)
    done += 1
  }

  group
}

fn add_neighbors(edit group: Set<Pixel>, pixel: Pixel, crumb: Crumb, ink: Ink) {
  for y in pixel.y - 1..pixel.y + 2 {
    for x in pixel.x - 1..pixel.x + 2 {
      is_joined = crumb.joins_at_corners or x == pixel.x or y == pixel.y
      if is_joined and crumb.suits(ink, Pixel { x, y }) { group.add(Pixel { x, y }) }
    }
  }
}

fn Crumb.suits(self, ink: Ink, pixel: Pixel) -> Bool { ink.covers(pixel) == @is_inked }

fn is_before(a: Pixel, b: Pixel) -> Bool { a.y < b.y or (a.y == b.y and a.x < b.x) }

// Cleans the specks out of the ink.
import ./geometry { Pixel }
import ./ink { Ink }
import ./scene { CrumbLimit }

pub fn without_specks(take ink: Ink, limit: CrumbLimit) -> Ink {
  for pixel in pixels_in_specks(ink, limit) { ink.set(pixel, false) }
  ink
}

fn pixels_in_specks(ink: Ink, limit: CrumbLimit) -> List<Pixel> {
  var found = List<Pixel>()
  for y in 0..ink.size.height {
    for x in 0..ink.size.width {
      // Most pixels continue a run from the left, so they can't be the first of their group.
      begins_run = ink.covers(Pixel { x, y }) and not ink.covers(Pixel { x: x - 1, y })
      if begins_run and speck_from(Pixel { x, y }, ink, limit) is some(group) {
        found.extend(group.keys())
      }
    }
  }

  found
}

// Returns the pixel's whole group, if that's a speck and this is its first pixel in reading order.
// So each speck is found once, and most searches in a large group end after a few pixels.
fn speck_from(first: Pixel, ink: Ink, limit: CrumbLimit) -> Set<Pixel>? {
  var group = Set.of([first]), done = 0
  while done < group.size {
    pixel = group.key_at(done)
    if group.size > limit or is_before(pixel, first) { return none }
    add_neighbors(edit group, pixel, ink)
    done += 1
  }

  group
}

fn add_neighbors(edit group: Set<Pixel>, pixel: Pixel, ink: Ink) {
  for y in pixel.y - 1..pixel.y + 2 {
    for x in pixel.x - 1..pixel.x + 2 {
      is_joined = x == pixel.x or y == pixel.y
      if is_joined and ink.covers(Pixel { x, y }) { group.add(Pixel { x, y }) }
    }
  }
}

fn is_before(a: Pixel, b: Pixel) -> Bool { a.y < b.y or (a.y == b.y and a.x < b.x) }

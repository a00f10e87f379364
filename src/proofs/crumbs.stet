// Why a search from the first pixel of each group finds every crumb.
part of crumbs

// Whether any whole groups that have one of these pixels have the other too.
spec fn go_together(a: Pixel, b: Pixel, crumb: Crumb, ink: Ink) -> Bool {
  every pixels: List<Pixel> {
    if is_whole(pixels, crumb, ink) { pixels.has(a) == pixels.has(b) }
  }
}

// Whether `found` has just crumbs, and all of those that begin before `next` in reading order.
spec fn has_those_before(
  found: [Pixel],
  next: Pixel,
  crumb: Crumb,
  ink: Ink,
  limit: CrumbLimit,
) -> Bool {
  is_whole(found, crumb, ink)
    and (every pixel in found { is_in(crumb, ink, limit, pixel) })
    and every pixel: Pixel {
      if is_before(pixel, next) and is_in(crumb, ink, limit, pixel) { found.has(pixel) }
    }
}

// A clear pixel on the border is joined to one outside, so groups that stay inside keep off it.
proof fn is_whole_if_inside(pixels: [Pixel], crumb: Crumb, ink: Ink) {
  require every pixel in pixels {
    ink.size.contains(pixel) and crumb.suits(ink, pixel) and has_joined(pixels, pixel, crumb, ink)
  }

  claim is_whole(pixels, crumb, ink)

  prove every pixel in pixels { may_have(crumb, ink, pixel) } by {
    prove if crumb is :pinhole and pixel.x == 0 { pixels.has(Pixel { ..pixel, x: -1 }) }
    prove if crumb is :pinhole and pixel.y == 0 { pixels.has(Pixel { ..pixel, y: -1 }) }
    (width, height) = (ink.size.width, ink.size.height)
    prove if crumb is :pinhole and pixel.x == width - 1 { pixels.has(Pixel { ..pixel, x: width }) }
    prove if crumb is :pinhole and pixel.y == height - 1 {
      pixels.has(Pixel { ..pixel, y: height })
    }
  }
}

// A search that begins in a crumb never gets out of it.
proof fn stays_in_crumb(
  reached: Set<Pixel>,
  first: Pixel,
  crumb: Crumb,
  ink: Ink,
  limit: CrumbLimit,
) {
  require every pixel in reached { go_together(first, pixel, crumb, ink) }
  claim if is_in(crumb, ink, limit, first) {
    reached.size <= limit and every pixel in reached { ink.size.contains(pixel) }
  }

  prove every group: List<Pixel> {
    if group.has(first) and is_whole(group, crumb, ink) { reached.size <= group.size }
  } by {
    pigeonhole(reached.keys(), pixel => pixel, group)
  }
}

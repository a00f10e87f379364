import shading { black, white }
import ./geometry { Pixel }
import ./scene { Puddle, Span }
import ./water { Water }

type Kind = stone | water | nest | leaves

// How much of what's under it the thing hides at this pixel, from 0 to 1.
fn hidden_by(kind: Kind, area: Disc, pixel: Pixel) -> F32 {
  spot = Spot { point: pixel.point(), width: 1 }
  lasting = Water.during([Puddle { area, appears: 0, dries: none }], Span { start: 0, end: 1 })
  over = [black, white].map(under => match kind {
    :stone => stone(under, spot, Shape.of(area))
    :water => if lasting.at(spot) is some(flood) { water(under, spot, flood) } else { under }
    :nest => nest(under, spot, area, wetness: 0)
    :leaves => leaves(under, spot, area, left: 1, wetness: 0)
  })

  1 - (over[1].g - over[0].g)
}

// The pixels of a square that reaches well past the disc, thinned out if it's large.
fn pixels_around(area: Disc) -> List<Pixel> {
  reach = 2 * area.radius + 3
  stride = reach.ceil_div(40)
  var pixels = List<Pixel>()
  for y in area.y - reach..=area.y + reach by stride {
    for x in area.x - reach..=area.x + reach by stride { pixels.push(Pixel { x, y }) }
  }

  pixels
}

test "the edge of a stone or of water is the edge of the ground that it blocks" (area: Disc) {
  kind = each(Kind.stone, Kind.water)
  for pixel in pixels_around(area) {
    // An edge is blended over one pixel, so it's where half is hidden, give or take rounding.
    hidden = hidden_by(kind, area, pixel)
    if Shape.of(area).covers(pixel) { expect hidden > 0.49 } else { expect hidden < 0.51 }
  }
}

test "nothing is painted on a spot or a row that the picture skips" (area: Disc) {
  kind = each(Kind.all)
  for pixel in pixels_around(area) {
    spot = Spot { point: pixel.point(), width: 1 }
    if not (spot.is_near(area) and is_near_row(area, spot.point.y)) {
      expect hidden_by(kind, area, pixel) == 0
    }
  }
}

test "the nest is painted over its circle, and neither it nor a patch much past it" (area: Disc) {
  radius = F32(area.radius)
  for pixel in pixels_around(area) {
    distance = (pixel.point() - area.center().point()).length()
    if area.contains(pixel) { expect hidden_by(:nest, area, pixel) > 0.49 }
    if distance > 1.15 * radius + 1 { expect hidden_by(:nest, area, pixel) == 0 }
    if distance > 1.3 * radius + 1 { expect hidden_by(:leaves, area, pixel) == 0 }
  }
}

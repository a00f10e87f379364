import ./geometry { Coordinate, Pixel }
import ./testing/polygons { Point, center_of, distance_to, point_of, winding }

// Whether the pixel's center is on the right side of the outline, or else nearly on it.
fn matches_ground(outline: List<Point>, area: Disc, x: Int, y: Int, slack: F64) -> Bool {
  winding([outline], center_of(x, y)) == Int(Shape.of(area).covers(Pixel { x, y }))
    or distance_to(outline, center_of(x, y)) < slack
}

type SmallRadius = Int where 1 <= it <= 20

test "a small stone's outline goes around just the ground that it blocks" (
  x: Coordinate,
  y: Coordinate,
  radius: SmallRadius,
) {
  area = Disc { x, y, radius }
  outline = lumpy_outline(area).map(point_of)
  for down in -2 * radius..=2 * radius {
    for across in -2 * radius..=2 * radius {
      expect matches_ground(outline, area, x + across, y + down, 0.25)
    }
  }
}

test "a huge stone's outline keeps to the edge of the ground that it blocks" {
  area = each(
    Disc { x: 450, y: 5000, radius: 4000 },
    Disc { x: -65_535, y: 300, radius: 60_000 },
    Disc { x: 65_535, y: 65_535, radius: 65_535 },
  )
  outline = lumpy_outline(area).map(point_of)
  expect outline.size < 2 * area.radius  // Most of the samples are left out.
  for y in area.y - area.radius..area.y + area.radius by area.radius / 20 {
    var x = area.x
    while Shape.of(area).covers(Pixel { x, y }) { x += 1 }
    expect matches_ground(outline, area, x - 1, y, 0.05)
      and matches_ground(outline, area, x, y, 0.05)
  }
}

test "a huge stone's outline has no sharp corner" {
  outline = lumpy_outline(Disc { x: 20_000, y: 50_000, radius: 46_751 }).map(point_of)
  for at in 1..outline.size - 1 {
    (before, after) = (outline[at] - outline[at - 1], outline[at + 1] - outline[at])
    expect before.normalize_or_zero().dot(after.normalize_or_zero()) > 0.999
  }
}

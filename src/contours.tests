import random
import vectors { vec2 }
import ./ground { footprint }
import ./scene { Strength }
import ./testing/polygons { Point, center_of, distance_to, point_of, winding }
import ./testing/sketches { sketched_exposure, sketched_ground }

fn traced(rows: [Str], tone: Strength) -> List<List<Point>> {
  exposure = sketched_exposure(rows)
  outlines(Ink.new(exposure, tone), exposure).map(outline => outline.map(point_of))
}

type Small = Int where 1 <= it <= 9

test "on any ground, just the centers that reach the tone are inside, and none is in doubt" (
  seed: u16,
  width: Small,
  height: Small,
  tone: Small,
) {
  var rng = random.new(seed)
  scent = List.filled_by(height, _ => List.filled_by(width, _ => rng.below(10)))
  rows = scent.map(row => row.map(amount => "{amount}").join(""))
  ink = traced(rows, tone)
  for y, row in scent {
    for x, amount in row {
      center = center_of(x, y)
      expect winding(ink, center) == Int(amount >= tone)
      expect ink.all(outline => distance_to(outline, center) > 0.03)

      // Pixels that share a side are joined.
      if x > 0 and min(amount, row[x - 1]) >= tone {
        expect winding(ink, center - vec2(0.5, 0)) == 1
      }

      if y > 0 and min(amount, scent[y - 1][x]) >= tone {
        expect winding(ink, center - vec2(0, 0.5)) == 1
      }
    }
  }
}

test "ground that a trail rings stays clear, and a trail within the ring is inked" {
  ink = traced(["99999", "9...9", "9.9.9", "9...9", "99999"], 5)
  expect ink.size == 3
  expect [0, 1, 2, 3, 4].map(x => winding(ink, center_of(x, 2))) == [1, 0, 1, 0, 1]
}

test "pixels that share a side are joined, even if they only just reach the tone" {
  expect traced(["....", ".55.", "..5.", "...."], 5).size == 1
}

test "pixels that only touch at a corner aren't joined, however strong they are" {
  ink = traced(each(["91", "19"], ["19", "91"]), 2)
  expect ink.size == 2 and winding(ink, vec2(1, 1)) == 0
}

test "a trail on the border is inked out to the edge, and into the corners" {
  ink = traced(["909", "000", "909"], 4)
  (along, out) = (each(0.01, 0.99, 2.01, 2.99), each(0.01, 2.99))
  expect winding(ink, vec2(along, out)) == 1 and winding(ink, vec2(out, along)) == 1
  expect ink.all(outline => outline.all(point => 0 <= point.x <= 3 and 0 <= point.y <= 3))
}

test "an outline passes where the scent falls to the tone, and stops at a stone's side" {
  (row, tone, end) = each(("91", 7, 0.75), ("91", 3, 1.25), ("91", 9, 0.55), ("9#", 1, 1.0))
  expect traced([row], tone)[0].max_by(point => point.x)?.x == end
}

test "a straight trail has a straight outline at any slant" {
  angle = F64(each(3, 10, 27, 45, 70, 115)).to_radians()
  normal = vec2(angle.cos(), angle.sin())
  var ground = sketched_ground(List.filled(30, ".".repeat(30)))
  for y in 0..30 {
    for x in 0..30 {
      // The scent falls from 40 footprints to 5 in three pixels.
      footprints = 40 * 0.5.pow((center_of(x, y) - vec2(15.0, 15.0)).dot(normal).abs())
      ground.lay(Pixel { x, y }, u32((footprints * footprint).to_int() else panic("it's finite")))
    }
  }

  var exposure = Exposure.new(ground.size)
  exposure.glimpse(ground)
  [outline] = outlines(Ink.new(exposure, 5), exposure) else panic("the trail is in one piece")
  for point in outline.map(point_of).filter(point => 0 < point.x < 30 and 0 < point.y < 30) {
    // Enlarged eight times, it strays by less than one dot.
    expect ((point - vec2(15.0, 15.0)).dot(normal).abs() - 3).abs() < 0.125
  }
}

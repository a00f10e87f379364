import ./testing/sketches { sketched_ground }

fn total(ground: Ground) -> Int { ground.scent.sum(row => row.sum(scent => Int(scent))) }

test "scent spreads evenly to the four sides, and fades to nothing" {
  var ground = sketched_ground(["...", "...", "..."])
  ground.lay(Pixel { x: 1, y: 1 }, 4096)
  ground.spread_and_fade()
  expect ground.scent == [[0, 49, 0], [49, 3868, 49], [0, 49, 0]]

  for _ in 0..1000 {
    before = total(ground)
    ground.spread_and_fade()
    expect total(ground) < before or before == 0
  }

  expect total(ground) == 0
}

test "scent doesn't seep through a wall that only touches at its corners" {
  var ground = sketched_ground(["..#.", ".#..", "#..."])
  for _ in 0..200 {
    ground.lay(Pixel { x: 0, y: 0 }, saturated)
    ground.spread_and_fade()
  }

  expect ground.scent.map(row => row.count(scent => scent > 0)) == [2, 1, 0]
}

test "a ground of one pixel works" {
  var ground = sketched_ground(["."])
  ground.lay(Pixel { x: 0, y: 0 }, 4096)
  ground.spread_and_fade()
  expect ground.scent == [[3868]]
}

test "water washes scent away, and it isn't there when the water dries" {
  var ground = sketched_ground(["55"])
  ground.set_blocked(Pixel { x: 0, y: 0 }, true)
  ground.lay(Pixel { x: 0, y: 0 }, footprint)
  ground.set_blocked(Pixel { x: 0, y: 0 }, false)
  expect ground.scent == [[0, 5 * footprint]]
}

test "the way isn't clear past a corner, across a wall or off the picture" {
  ground = sketched_ground(["..#.", "....", "...."])
  expect ground.is_clear(Pixel { x: 3, y: 2 }, Pixel { x: 0, y: 1 })
  expect not ground.is_clear(Pixel { x: 1, y: 0 }, Pixel { x: 2, y: 1 })
  expect not ground.is_clear(Pixel { x: 1, y: 0 }, Pixel { x: 3, y: 0 })
  expect not ground.is_clear(Pixel { x: 0, y: 0 }, Pixel { x: -1, y: 0 })
}

test "a straight way has to be open as far as the disc's rim, and can't cut a corner" {
  (rows, expected) = each(
    ([".....", ".....", ".....", ".....", "....."], true),
    ([".....", ".....", ".....", ".....", "....#"], true),
    (["..#..", "...#.", "#....", ".#...", "....."], true),
    ([".....", ".....", ".....", "...#.", "....."], false),
    ([".....", "..#..", ".#...", ".....", "....."], false),
    (["#....", ".....", ".....", ".....", "....."], false),
  )
  area = Disc { x: 4, y: 4, radius: 2 }
  expect sketched_ground(rows).has_straight_way(Pixel { x: 0, y: 0 }, area) == expected
}

test "open ground has a straight way from every pixel, and flooded ground has none" {
  (row, expected) = each((".......", true), ("#######", false))
  ground = sketched_ground(List.filled(7, row))
  from = Pixel { x: each(0..7), y: each(0..7) }
  expect ground.has_straight_way(from, Disc { x: 3, y: 2, radius: 1 }) == expected
}

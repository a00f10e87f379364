import ./testing/sketches { sketched_ground }

const start = Pixel { x: 0, y: 3 }

// The heading of an ant that's bound far to the right, after it has sniffed this ground once.
fn heading_after_sniffing(rows: [Str], seed: u16) -> Vec2 {
  var ant = Ant.new(random.new(seed))
  ant.head_for(start, Pixel { x: 100, y: 3 })
  level_footing = List.filled(7, List.filled(6, F32(1)))
  _ = ant.choose_step(start, sketched_ground(rows), level_footing)
  ant.heading
}

test "an ant turns toward the scent ahead of it" (seed: u16) {
  rows: List<Str> = ["......", "....9.", "......", "......", "......", "......", "......"]
  expect heading_after_sniffing(rows, seed).y < -0.5
  expect heading_after_sniffing(rows.reversed(), seed).y > 0.5
}

test "an ant can't smell through a wall" (seed: u16) {
  scented: List<Str> = ["..#...", "..#.9.", "..#...", "..#...", "..#...", "..#...", "..#..."]
  bare: List<Str> = List.filled(7, "..#...")
  expect heading_after_sniffing(scented, seed) == heading_after_sniffing(bare, seed)
}

test "an ant finds its way across bare, uneven ground, a pixel at a time" (seed: u16) {
  ground = sketched_ground(List.filled(40, "........................................"))
  var rng = random.new(seed)
  footing = uneven_footing(ground.size, edit rng)
  var ant = Ant.new(rng), at = Pixel { x: 5, y: 5 }
  goal = Pixel { x: 30, y: 30 }
  ant.head_for(at, goal)
  for _ in 0..400 {
    next = ant.choose_step(at, ground, footing)
    expect (next.x - at.x).abs() <= 1 and (next.y - at.y).abs() <= 1
    if ground.is_clear(at, next) {
      ant.stepped()
      at = next
    } else {
      ant.bumped(at, is_border: true)
    }

    if at == goal { break }
  }

  expect at == goal
}

test "only an obstacle is a dead end, and it's forgotten at the next goal" (is_border: Bool) {
  ground = sketched_ground(List.filled(7, "......"))
  var ant = Ant.new(random.new(0))
  ant.head_for(start, Pixel { x: 100, y: 3 })
  for _ in 0..20 {
    _ = ant.choose_step(start, ground, List.filled(7, List.filled(6, F32(1))))
    ant.bumped(start, is_border)
  }

  expect ant.has_met_dead_end == not is_border
  ant.head_for(start, Pixel { x: 0, y: 0 })
  expect not ant.has_met_dead_end
}

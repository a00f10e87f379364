import ./testing/colonies { colony_in }

fn Colony.run(edit self, steps: Int) {
  for _ in 0..steps { @advance() }
}

// Runs until that many pieces are in the nest, or the last step has been taken.
fn Colony.run_until_home(edit self, pieces: Int, last_step: Int) {
  while @harvest.in_nest.sum(count => Int(count)) < pieces and @step < last_step { @advance() }
}

fn Colony.has_scent_right_of(self, x: Size) -> Bool {
  @ground.scent.any(row => row[x..].any(scent => scent > 0))
}

const strip = "size 60 20\nants 60\nnest 8 10 3\npatch oak 50 10 4 30\n"

test "the ants find a patch and bring all of it home" {
  var colony = colony_in(strip)
  colony.run(900)
  expect (colony.harvest.at_patch, colony.harvest.in_nest) == ([0], [30])
}

test "nothing gets past a wall of stones" {
  var colony = colony_in(strip + "stone 30 2 3\nstone 30 7 3\nstone 30 12 3\nstone 30 17 3")
  for _ in 0..700 {
    colony.advance()
    expect colony.workers.all(worker => worker.at.x < 30) and not colony.has_scent_right_of(30)
  }

  expect colony.harvest.at_patch == [30]
}

test "ants cross where a puddle was only once it has dried" {
  var colony = colony_in(strip + "puddle 30 10 11 from 0 to 500")
  colony.run(500)
  expect not colony.has_scent_right_of(30)
  colony.run(500)
  expect colony.harvest.in_nest == [30]
}

test "ants that the water catches hold still, keep their pieces, and bring them home later" {
  var colony = colony_in(strip + "puddle 30 10 60 from 250 to 300")
  colony.run(250)
  places = colony.workers.map(worker => worker.at)
  before = colony.harvest.tally(0)
  expect before.carried > 0

  colony.run(50)
  expect colony.workers.map(worker => worker.at) == places and colony.harvest.tally(0) == before
  expect not colony.has_scent_right_of(0)

  colony.run(600)
  expect colony.harvest.in_nest == [30]
}

test "a colony copes with no ants, no room, and a patch on top of the nest" {
  var colony = colony_in(
    each(
      "size 9 9\nants 0\nnest 4 4 1",
      "size 1 1\nants 5\nnest 0 0 1\npatch oak 0 0 1 3",
      "size 1 9\nants 5\nnest 0 4 65535\npatch oak 0 4 65535 4294967295\npatch ash 0 0 1 0",
    )
  )
  colony.run(600)
  expect colony.workers.all(worker => colony.ground.is_open(worker.at))
}

// A cup of stones that opens toward the nest, and whose top arm runs off the picture.
const cup = """
  stone 30 14 6
  stone 40 16 6
  stone 50 20 6
  stone 54 30 6
  stone 50 40 6
  stone 40 44 6
  stone 30 46 6
  stone 30 4 6
  """

test "ants work their way out of a dead end and around it" {
  var colony = colony_in("size 90 66\nants 40\nnest 10 30 3\npatch oak 78 30 4 20\n" + cup)
  colony.run(3000)
  expect colony.harvest.in_nest == [20]
}

type Offset = Int where 0 <= it < 16
type Radius = Int where 1 <= it <= 4
type Delay = Int where 0 <= it < 40

// Checks the rules from the outside, with plain circles and none of the code's own geometry.
test "wherever a puddle comes and goes, no ant moves in it and no piece is lost" (
  x: Offset,
  y: Offset,
  radius: Radius,
  delay: Delay,
  seed: u16,
) {
  (appears, dries) = (100 + delay, 130 + delay)
  var colony = colony_in("""
    size 16 16
    ants 30
    seed {seed}
    nest 3 8 1
    patch oak 12 8 2 25
    puddle {x} {y} {radius} from {appears} to {dries}
    """)
  for step in 0..dries + 10 {
    before = colony.workers.map(worker => worker.at)
    colony.advance()
    for index, worker in colony.workers {
      is_wet =
        [before[index], worker.at].any(at => (at.x - x).pow(2) + (at.y - y).pow(2) <= radius.pow(2))
      if is_wet and appears <= step < dries {
        expect worker.at == before[index] and colony.ground.scent_at(worker.at) == 0
      }
    }

    carried = colony.harvest.loads.count(load => load is not none)
    expect colony.harvest.at_patch[0] + carried + colony.harvest.in_nest[0] == 25
  }
}

fn Colony.total_scent(self) -> Int { @ground.scent.sum(row => row.sum(scent => Int(scent))) }

test "scent that nobody renews fades in every step, and by half in about 90" {
  var colony = colony_in("size 31 31\nants 0\nnest 1 1 1")
  colony.ground.lay(Pixel { x: 15, y: 15 }, saturated)
  var steps = 0
  while colony.total_scent() > saturated / 2 {
    before = colony.total_scent()
    colony.advance()
    steps += 1
    expect colony.total_scent() < before
  }

  expect 85 <= steps <= 95
}

test "an ant lays nothing until it comes out, then a footprint a step, and two with a leaf" {
  var colony = colony_in("size 30 9\nants 1\nnest 4 4 1\npatch oak 25 4 2 5")
  var seen = Set<Int>()
  for _ in 0..700 {
    var expected = copy colony.ground
    colony.advance()
    worker = colony.workers[0]
    has_leaf = colony.harvest.loads[0] is not none
    footprints: u32 = if worker.errand is :resting(_) { 0 } else if has_leaf { 2 } else { 1 }
    expected.spread_and_fade()
    expected.lay(worker.at, footprints * footprint)
    expect colony.ground.scent == expected.scent
    seen.add(footprints)
  }

  expect seen == Set.of([0, 1, 2])
}

test "the ants come out a few at a time, over the first 500 steps" {
  var colony = colony_in("size 9 9\nants 200\nnest 4 4 1")
  colony.run(250)
  expect 70 < colony.workers.count(worker => worker.errand is :resting(_)) < 130
  colony.run(250)
  expect colony.workers.all(worker => worker.errand is not :resting(_))
}

fn is_within(at: Pixel, x: Int, y: Int, radius: Int) -> Bool {
  (at.x - x).pow(2) + (at.y - y).pow(2) <= radius.pow(2)
}

// The ash may overlap the oak or the nest, and the water covers the nest for a while.
test "a ledger of what each ant picks up and puts down agrees with the counts" (
  x: Offset,
  y: Offset,
  seed: u16,
) {
  var colony = colony_in("""
    size 16 16
    ants 60
    seed {seed}
    nest 3 8 2
    patch oak 12 8 2 40
    patch ash {x} {y} 2 7
    puddle 3 8 3 from 150 to 170
    """)
  centers = [(12, 8), (x, y)]
  var at_patch: List<Int> = [40, 7], in_nest: List<Int> = [0, 0]
  for _ in 0..250 {
    before = copy colony.harvest.loads
    colony.advance()
    for ant, worker in colony.workers {
      after = colony.harvest.loads[ant]
      if after == before[ant] { continue }
      expect colony.ground.is_open(worker.at)
      if before[ant] is some(patch) {
        expect after is none and is_within(worker.at, 3, 8, 2)
        in_nest[patch] += 1
      } else if after is some(patch) {
        expect is_within(worker.at, centers[patch].0, centers[patch].1, 2)
        at_patch[patch] -= 1
      }
    }

    for patch in 0..2 {
      expect colony.harvest.at_patch[patch] == at_patch[patch]
      expect colony.harvest.in_nest[patch] == in_nest[patch]
    }
  }

  expect in_nest.sum() > 0
}

test "a flooded patch beside the nest doesn't keep the ants from a dry one" {
  var colony = colony_in("""
    size 100 40
    ants 60
    nest 30 20 3
    patch fern 12 20 4 50
    patch oak 90 20 4 30
    puddle 12 20 6 from 0
    """)
  colony.run(1200)
  expect colony.harvest.in_nest == [0, 30]
}

type Barrier = stone | puddle | wall | stream | moat

// The lines that put a patch of radius 2, in one of the first eight columns, out of reach.
fn barrier_lines(barrier: Barrier, x: Int, y: Int) -> Text {
  lines: List<Text> = match barrier {
    :stone => ["stone {x} {y} 3"]
    :puddle => ["puddle {x} {y} 3 from 0"]
    :wall => List.filled_by(8, row => "stone 16 {3 * row} 2")
    :stream => List.filled_by(8, row => "puddle 16 {3 * row} 2 from 0")
    :moat => [(-7, 0), (7, 0), (0, -7), (0, 7)].map(
      ((across, down)) => "puddle {x + across} {y + down} 5 from 0"
    )
  }

  lines.join("\n")
}

test "leaves that are out of reach never keep the ants from those that aren't" (
  barrier: Barrier,
  column: Offset,
  y: Offset,
  is_listed_first: Bool,
  seed: u16,
) {
  x = column / 2
  (fern, oak) = ("patch fern {x} {y} 2 50", "patch oak 70 10 3 20")
  patches = if is_listed_first { "{fern}\n{oak}" } else { "{oak}\n{fern}" }
  var colony = colony_in("""
    size 80 20
    ants 40
    seed {seed}
    nest 24 10 2
    {patches}
    {barrier_lines(barrier, x, y)}
    """)
  colony.run_until_home(pieces: 20, last_step: 1500)
  expect colony.harvest.in_nest == if is_listed_first { [0, 20] } else { [20, 0] }
}

test "ants don't go on circling a stone after the puddle that touched it has dried" {
  var colony = colony_in("""
    size 80 36
    ants 60
    nest 10 18 2
    patch oak 72 18 3 60
    stone 32 18 8
    puddle 16 18 9 from 200 to 700
    """)
  colony.run_until_home(pieces: 60, last_step: 2500)
  expect colony.harvest.in_nest == [60]
}

data Lump { x: Offset, y: Offset, radius: Radius }

// The stones leave a way along the top and the bottom. The puddle floods the nest.
test "wherever the stones lie, every piece gets home once the water has dried" (
  stones: [Lump; 3],
  puddle: Lump,
  delay: Delay,
  seed: u16,
) {
  stone_lines =
    stones.map(stone => "stone {28 + 2 * stone.x} {15 + stone.y} {4 + stone.radius}").join("\n")
  var colony = colony_in("""
    size 80 46
    ants 40
    seed {seed}
    nest 10 22 2
    patch oak 74 22 3 40
    puddle {14 + puddle.x / 3} {18 + puddle.y / 2} {11 + puddle.radius} from 200 to {600 + delay}
    {stone_lines}
    """)
  colony.run_until_home(pieces: 40, last_step: 5000)
  expect colony.harvest.in_nest == [40]
}

test "ants don't stick at the picture's border beside a small nest" {
  var colony = colony_in("""
    size 40 16
    ants 60
    nest 10 0 3
    patch oak 34 8 2 100
    puddle 10 0 4 from 200 to 600
    """)
  colony.run_until_home(pieces: 100, last_step: 2500)
  expect colony.harvest.in_nest == [100]
}

type Border = top | bottom | left | right

// While the nest is flooded, the ants crowd along the border on each side of it.
test "every piece gets home to a nest that's anywhere on the picture's border" (
  border: Border,
  along: Offset,
  radius: Radius,
  margin: Radius,
  seed: u16,
) {
  (x, y) = match border {
    :top => (2 * along, 0)
    :bottom => (2 * along, 30)
    :left => (0, 2 * along)
    :right => (30, 2 * along)
  }

  var colony = colony_in("""
    size 31 31
    ants 60
    seed {seed}
    nest {x} {y} {radius}
    patch oak {30 - x} {30 - y} 3 100
    puddle {x} {y} {radius + margin} from 200 to 600
    """)
  colony.run_until_home(pieces: 100, last_step: 2500)
  expect colony.harvest.in_nest == [100]
}

test "a patch beside the nest doesn't take the whole colony" {
  var colony = colony_in("""
    size 100 30
    ants 60
    nest 25 15 3
    patch west 10 15 4 50000
    patch east 40 15 4 50000
    patch far 92 15 4 50000
    """)
  colony.run(800)
  expect colony.harvest.in_nest.all(count => count >= 20)
}

// The fern never runs out. It may lie on the nest, beside it, on the way to the oak or over the
// oak.
test "no patch keeps the ants from another, wherever it lies and is listed" (
  fern: Lump,
  is_listed_first: Bool,
  seed: u16,
) {
  fern_line = "patch fern {10 * fern.x} {fern.y} {fern.radius.pow(2)} 4000000000"
  oak_line = "patch oak 140 8 3 20"
  patches = if is_listed_first { "{fern_line}\n{oak_line}" } else { "{oak_line}\n{fern_line}" }
  var colony = colony_in("size 160 16\nants 60\nseed {seed}\nnest 10 8 2\n{patches}")
  oak = Int(is_listed_first)
  while colony.harvest.in_nest[oak] < 20 and colony.step < 2000 { colony.advance() }
  expect colony.harvest.in_nest[oak] == 20
}

// They're opposite each other across the nest, or on the very same circle.
test "of two patches that are as easy to reach, each gets at least a third of the other's ants" (
  offset: Lump,
  is_stacked: Bool,
  seed: u16,
) {
  side = if is_stacked { 1 } else { -1 }
  var colony = colony_in("""
    size 41 41
    ants 150
    seed {seed}
    nest 20 20 3
    patch oak {20 + offset.x} {20 + offset.y} {2 + offset.radius} 4000000000
    patch ash {20 + side * offset.x} {20 + side * offset.y} {2 + offset.radius} 4000000000
    """)
  colony.run(600)
  (oak, ash) = (colony.harvest.in_nest[0], colony.harvest.in_nest[1])
  expect 0 < oak <= 3 * ash and ash <= 3 * oak
}

// One of the eight ways to lay a scene of 150 by 100 on the grid.
data Layout { is_upright: Bool, flips_x: Bool, flips_y: Bool }

fn Layout.pair(self, x: Int, y: Int) -> Text {
  if @is_upright { "{y} {x}" } else { "{x} {y}" }
}

fn Layout.place(self, x: Int, y: Int) -> Text {
  @pair(if @flips_x { 149 - x } else { x }, if @flips_y { 99 - y } else { y })
}

// The lines for a wall or a stream at this x, from `top` down to `bottom`.
fn Layout.wall(self, x: Int, top: Int, bottom: Int, is_water: Bool) -> Text {
  places = List.filled_by((bottom - top) / 5 + 1, index => @place(x, top + 5 * index))
  places
    .map(place => if is_water { "puddle {place} 4 from 0" } else { "stone {place} 4" })
    .join("\n")
}

test "the ants keep bringing leaves through an S-bend, whichever way it runs" (
  layout: Layout,
  first: Offset,
  second: Offset,
  is_water: Bool,
  seed: u16,
) {
  var colony = colony_in("""
    size {layout.pair(150, 100)}
    ants 300
    seed {seed}
    nest {layout.place(20, 50)} 3
    patch oak {layout.place(135, 50)} 5 2000
    {layout.wall(42 + first, 0, 80, is_water)}
    {layout.wall(82 + second, 19, 99, is_water)}
    """)
  colony.run_until_home(pieces: 50, last_step: 3000)
  expect colony.harvest.in_nest[0] >= 50
}

// No spot is over 180 pixels away, across and down. So a scout turns back within 1080 steps.
test "every scout turns back from a wall with no gap, and sets out again" (
  layout: Layout,
  x: Offset,
  is_water: Bool,
  seed: u16,
) {
  var colony = colony_in("""
    size {layout.pair(150, 100)}
    ants 20
    seed {seed}
    nest {layout.place(20, 50)} 3
    {layout.wall(42 + x, 0, 100, is_water)}
    """)
  var last_home = List.filled(20, 0), steps_scouting = List.filled(20, 0)
  for step in 0..2500 {
    colony.advance()
    for ant, worker in colony.workers {
      if colony.scene.nest.contains(worker.at) { last_home[ant] = step }
      steps_scouting[ant] = if worker.errand is :scouting(_, _, _) {
        steps_scouting[ant] + 1
      } else {
        0
      }

      expect steps_scouting[ant] <= 1080 and step - last_home[ant] < 2000
    }
  }
}

import colors
import ./geometry { Pixel }
import ./testing/colonies { colony_in }
import ./testing/paintings { blocked_around, film_of_scent, is_central, picture_of }
import ./testing/ppm_reader { Dot, Ppm }

const still_life = """
  size 80 20
  ants 0
  nest 10 10 6
  patch oak 30 10 8 5
  stone 50 10 6
  puddle 70 10 6 from 2 to 4
  """

test "the nest is brown, leaves are green and a stone is gray" {
  image = picture_of(colony_in(still_life, steps: 1))
  expect (image.width, image.height) == (80, 20)
  (nest, leaf, stone) = (image.at(6, 10), image.at(34, 10), image.at(50, 10))
  expect nest.r > 120 and nest.r > nest.g > nest.b
  expect leaf.g > 90 and leaf.g > leaf.r and leaf.g > leaf.b
  expect stone.b > 80 and stone.r - stone.b < 20
}

test "a puddle only shows in pictures of when it stood, and is fainter if it came and went" {
  [before, after, whole, during] = [(0, 2), (4, 6), (0, 6), (2, 4)].map(((start, end)) => {
    picture_of(colony_in(still_life, steps: end), start: start).at(70, 10)
  }) else panic("there are four")

  expect after == before and before.b < whole.b < during.b
}

test "a bare patch has lost its green" {
  full = picture_of(colony_in(still_life, steps: 1))
  bare = picture_of(colony_in(still_life.replace("8 5", "8 0"), steps: 1))
  expect [25, 26, 34, 35].sum(x => full.at(x, 10).g - bare.at(x, 10).g) > 100
}

// Its nest is in the top left corner.
const clearing = "size 24 18\nants 0\nnest 0 0 1\n"

// Whether the center of a row or column of the picture is less than a pixel of the grid from the
// center of one of the grid's.
fn is_beside(in_picture: Int, on_grid: Int, zoom: Int) -> Bool {
  (2 * in_picture + 1 - (2 * on_grid + 1) * zoom).abs() < 2 * zoom
}

test "scent is painted just where it lay, at any zoom and out to the border" {
  zoom: Zoom = each(1, 2, 3, 4)
  (x, y) = each((9, 5), (23, 0), (0, 17), (23, 17))
  colony = colony_in(clearing, steps: 1)
  film = film_of_scent(colony, [Pixel { x, y }], colors.rgb(255, 255, 255))
  (lit, bare) = (picture_of(colony, zoom, film: film), picture_of(colony, zoom))
  expect (lit.width, lit.height) == (24 * zoom, 18 * zoom)
  for row in 0..lit.height {
    for column in 0..lit.width {
      is_lit = lit.at(column, row) != bare.at(column, row)
      expect is_lit == (is_beside(column, x, zoom) and is_beside(row, y, zoom))
    }
  }
}

test "the strongest trail has its period's color, to within a hundredth" (r: u8, g: u8, b: u8) {
  colony = colony_in(clearing, steps: 1)
  film = film_of_scent(colony, [Pixel { x: 9, y: 5 }], colors.rgb(r, g, b))
  dot = picture_of(colony, film: film).at(9, 5)
  expect (dot.r - r).abs() <= 2 and (dot.g - g).abs() <= 2 and (dot.b - b).abs() <= 2
}

test "a zoomed picture shows the same things in the same places" {
  colony = colony_in(clearing + "stone 6 11 4\npuddle 18 11 4 from 0\npatch oak 13 3 3 5", steps: 1)
  film = film_of_scent(colony, [Pixel { x: 21, y: 2 }], colors.rgb(255, 0, 0))
  (small, large) = (picture_of(colony, film: film), picture_of(colony, zoom: 3, film: film))
  for (x, y) in [(6, 11), (8, 13), (18, 11), (16, 9), (21, 2), (22, 2), (12, 17), (23, 17)] {
    expect large.at(3 * x + 1, 3 * y + 1) == small.at(x, y)
  }
}

type Column = Int where 10 <= it < 24
type Row = Int where 0 <= it < 18
type Radius = Int where 1 <= it <= 7

test "a stone or a puddle is painted on all the ground that it blocks, and at most a pixel more" (
  x: Column,
  y: Row,
  radius: Radius,
) {
  zoom: Zoom = each(1, 2, 3)
  line = each("stone {x} {y} {radius}", "puddle {x} {y} {radius} from 0")
  colony = colony_in(clearing + line, steps: 1)
  (image, bare) = (picture_of(colony, zoom), picture_of(colony_in(clearing, steps: 1), zoom))
  for row in 0..image.height {
    for column in 0..image.width {
      is_painted = image.at(column, row) != bare.at(column, row)
      if is_central(column, row, zoom) and colony.ground.blocked[row / zoom][column / zoom] {
        expect is_painted
      }

      blocked = blocked_around(colony, column / zoom, row / zoom)
      if blocked == 0 or blocked == 9 { expect is_painted == (blocked == 9) }
    }
  }
}

// The sum of the green in the columns `left..right`.
fn green_in(image: Ppm, left: Int, right: Int) -> Int {
  var green = 0
  for y in 0..image.height {
    for x in left..right { green += image.at(x, y).g }
  }

  green
}

// The oak has so many pieces that it never looks any smaller.
const two_patches = """
  size 110 20
  ants 60
  nest 55 10 2
  patch oak 10 10 7 4000000000
  patch ash 100 10 7 100
  """

test "each patch is cut back as its own pieces are taken" {
  var colony = colony_in(two_patches)
  var oak = List<Int>(), ash = List<Int>()
  for pieces_left in [100, 50, 0] {
    colony.advance()
    while colony.harvest.at_patch[1] > pieces_left and colony.step < 2000 { colony.advance() }
    image = picture_of(colony)
    oak.push(green_in(image, 0, 20))
    ash.push(green_in(image, 90, 110))
  }

  expect oak[0] == oak[1] == oak[2] and ash[0] > ash[1] > ash[2]
}

// The nest and the patch fill most of the picture.
const garden = "size 24 18\nants 0\nnest 8 9 8\npatch oak 18 9 7 5\n"

fn Dot.blueness(self) -> Int { @b - @r }

test "water shows on whatever it floods, and leaves what's dry alone" (
  x: Row,
  y: Row,
  radius: Radius,
) {
  zoom: Zoom = each(1, 2, 3)
  colony = colony_in(garden + "puddle {x + 3} {y} {radius} from 0", steps: 4)
  (wet, dry) = (picture_of(colony, zoom), picture_of(colony_in(garden, steps: 4), zoom))
  for row in 0..wet.height {
    for column in 0..wet.width {
      (dot, dry_dot) = (wet.at(column, row), dry.at(column, row))
      if is_central(column, row, zoom) and colony.ground.blocked[row / zoom][column / zoom] {
        expect dot.blueness() > dry_dot.blueness() + 15
      }

      blocked = blocked_around(colony, column / zoom, row / zoom)
      if blocked == 9 { expect dot.blueness() > 20 }
      if blocked == 0 { expect dot == dry_dot }
    }
  }
}

const deluge = "puddle 12 9 40 from 0"

test "the nest and the leaves can be made out through any number of puddles" {
  wet = picture_of(colony_in(garden + "{deluge}\n".repeat(each(1, 9)), steps: 4))
  (water, hole, mound, leaf) = (wet.at(0, 0), wet.at(8, 9), wet.at(3, 7), wet.at(21, 9))
  expect mound.r > hole.r + 30 and mound.r > water.r + 30
  expect leaf.g > water.g + 30 and leaf.g - leaf.r > mound.g - mound.r + 20
}

test "water that stood for part of an exposure is fainter on the nest and the leaves" {
  (x, y) = each((3, 7), (21, 9))
  blueness = ["", "{deluge} to 1", "{deluge} to 3", deluge].map(line => {
    picture_of(colony_in(garden + line, steps: 4)).at(x, y).blueness()
  })

  expect blueness[0] < blueness[1] < blueness[2] < blueness[3]
}

test "a flood neither hides an earlier trail, nor shows one that's under the nest or a leaf" {
  trails = [Pixel { x: 0, y: 0 }, Pixel { x: 3, y: 7 }, Pixel { x: 15, y: 9 }]
  film = film_of_scent(colony_in(garden), trails, colors.rgb(255, 0, 0))
  colony = colony_in(garden + deluge, steps: 4)
  (lit, bare) = (picture_of(colony, film: film), picture_of(colony))
  expect lit.at(0, 0).r > 250 and lit.at(0, 0).b < 10
  expect lit.at(3, 7) == bare.at(3, 7) and lit.at(15, 9) == bare.at(15, 9)
}

test "a stone stays above the water, on the nest and the leaves too" {
  stone = "stone 14 9 3"
  dry = picture_of(colony_in(garden + stone, steps: 4))
  wet = picture_of(colony_in(garden + "{stone}\n{deluge}", steps: 4))
  for x in 12..=16 { expect wet.at(x, 9) == dry.at(x, 9) }
}

// Whether each row's edge is within a pixel or so of halfway between those above and below it.
fn is_smooth(edges: [Int]) -> Bool {
  every y in 1..edges.size - 1 { (edges[y - 1] - 2 * edges[y] + edges[y + 1]).abs() <= 2 }
}

test "a huge puddle or stone has a smooth edge, on the ground and in the picture" {
  line = each("puddle 20000 50000 46751 from 0", "stone 20000 50000 46751")
  text = "size 900 120\nants 0\nnest 5 5 3"
  colony = colony_in("{text}\n{line}", steps: 1)
  image = picture_of(colony)
  soil = picture_of(colony_in(text, steps: 1))
  blocked = colony.ground.blocked.map(row => row.count(is_blocked => is_blocked))
  painted = List.filled_by(120, y => {
    List.filled_by(900, x => image.at(x, y) != soil.at(x, y)).count(is_painted => is_painted)
  })

  expect 0 < blocked[0] < blocked[119] < 900
  expect is_smooth(blocked) and is_smooth(painted)
}

// The picture of 2000 steps in a scene that has just a nest and these puddles.
fn picture_of_water(puddles: [Text]) -> Ppm {
  setting = "size 200 200\nants 0\nnest 30 100 6"
  picture_of(colony_in("{setting}\n{puddles.join("\n")}", steps: 2000))
}

fn stream(schedule: Str) -> List<Text> {
  List.filled_by(21, index => "puddle 150 {10 * index} 25 {schedule}")
}

test "a stream that dried is as faint as one puddle that did" {
  expect picture_of_water(stream("from 0 to 1000")).at(150, 195) == Dot { r: 21, g: 41, b: 63 }
}

test "a puddle that keeps coming back is as faint as one that stood as long at a stretch" {
  spells = List.filled_by(20, index => "puddle 150 100 25 from {100 * index} to {100 * index + 10}")
  expect picture_of_water(spells).at(150, 100) == Dot { r: 27, g: 31, b: 43 }
}

test "a stream is deep all along its middle" {
  image = picture_of_water(stream("from 0"))
  for y in 0..200 { expect image.at(150, y) == Dot { r: 18, g: 48, b: 74 } }
}

type Step = Int where 0 <= it < 8
type Lapse = Int where 1 <= it <= 8

// Two or more of these in a picture of 24 by 18 often overlap.
data Shower { x: Column, y: Row, radius: Radius, appears: Step, lasts: Lapse }

fn Shower.area(self) -> Disc { Disc { x: @x, y: @y, radius: 2 * @radius } }

fn Shower.line(self) -> Text {
  "puddle {@x} {@y} {2 * @radius} from {@appears} to {@appears + @lasts}"
}

fn showery_scene(showers: [Shower]) -> Text {
  lines = showers.map(shower => shower.line()).join("\n")
  "size 24 18\nants 0\nnest 12 3 3\npatch oak 20 13 4 5\n{lines}"
}

// The picture of steps 2 to 6, so that water may stand before it, during it and after it.
fn picture_of_showers(showers: [Shower], zoom: Zoom = 1) -> Ppm {
  picture_of(colony_in(showery_scene(showers), steps: 7), zoom, start: 2)
}

// For how many of those steps each pixel blocked the ants.
fn wet_steps(showers: [Shower]) -> List<List<Int>> {
  var colony = colony_in(showery_scene(showers))
  var counts = List.filled(18, List.filled(24, 0))
  for step in 0..7 {
    colony.advance()
    for y, row in colony.ground.blocked {
      for x, is_blocked in row { counts[y][x] += Int(is_blocked and step >= 2) }
    }
  }

  counts
}

// The pictures of this puddle alone, if it stood for none of those steps, for one, and so on.
fn lone_pictures(shower: Shower) -> List<Ppm> {
  List.filled_by(6, lasts => {
    picture_of_showers(if lasts == 0 { [] } else { [Shower { ..shower, appears: 2, lasts }] })
  })
}

fn Dot.is_like(self, other: Dot) -> Bool {
  (@r - other.r).abs() <= 1 and (@g - other.g).abs() <= 1 and (@b - other.b).abs() <= 1
}

test "a spot looks as it would if its deepest puddle alone stood for all of its wet steps" (
  showers: [Shower; 4],
) {
  image = picture_of_showers(showers)
  seen = showers.filter(shower => shower.appears < 7 and shower.appears + shower.lasts > 2)
  (alone, dry) = (seen.map(lone_pictures), picture_of_showers([]))
  for y, row in wet_steps(showers) {
    for x, steps in row {
      depths = seen.map(shower => Shape.of(shower.area()).depth(Pixel { x, y }.point()))
      if depths.any(depth => depth.abs() < 0.5) { continue }  // A shore is blended.

      // A puddle darkens toward its middle, whatever its size. The larger one wins a tie.
      deepest = List
        .filled_by(seen.size, at => (depths[at], F32(seen[at].area().radius)))
        .find_max_by(((depth, radius)) => (depth / radius, radius))
      expected = if deepest is some(at) { alone[at][steps] } else { dry }
      expect image.at(x, y).is_like(expected.at(x, y))
    }
  }
}

// The puddle's line as one line for each of its steps before the scene ends.
fn Shower.split(self) -> List<Shower> {
  List.filled_by(min(@lasts, 8 - @appears), step => {
    Shower { ..self, appears: @appears + step, lasts: 1 }
  })
}

fn Ppm.is_like(self, other: Ppm) -> Bool {
  every at, dot in @dots { dot.is_like(other.dots[at]) }
}

test "reordering puddle lines, repeating them or splitting their schedules changes no picture" (
  showers: [Shower; 3],
) {
  zoom: Zoom = each(1, 2)
  rewritten = each(
    showers.reversed(),
    [showers[1], showers[2], showers[0]],
    showers.flat_map(shower => [shower, shower]),
    showers.flat_map(shower => shower.split()),
  )
  expect picture_of_showers(rewritten, zoom).is_like(picture_of_showers(showers, zoom))
}

import colors
import ./geometry { Disc, Pixel }
import ./picture { Zoom }
import ./testing/colonies { colony_in }
import ./testing/paintings {
  Column, Radius, Row, blocked_around, film_of_scent, is_central, picture_of,
}
import ./testing/ppm_reader { Dot, Ppm }

test "a puddle only shows in pictures of when it stood, and is fainter if it came and went" {
  text = "size 80 20\nants 0\nnest 10 10 6\npuddle 70 10 6 from 2 to 4"
  dots = [(0, 2), (4, 6), (0, 6), (2, 4)].map(((start, end)) => {
    picture_of(colony_in(text, steps: end), start: start).at(70, 10)
  })

  [before, after, whole, during] = dots else panic("there are four")
  expect after == before and before.b < whole.b < during.b
}

// The nest and the patch fill most of the picture.
const garden = "size 24 18\nants 0\nnest 8 9 8\npatch oak 18 9 7 5\n"

fn Dot.blueness(self) -> Int { @b - @r }

test "water shows on whatever it floods, and leaves what's dry alone" (
  x: Row,
  y: Row,
  radius: Radius,
) {
  zoom: Zoom = each(1, 2, 3)
  colony = colony_in(garden + "puddle {x + 3} {y} {radius} from 0", steps: 4)
  (wet, dry) = (picture_of(colony, zoom), picture_of(colony_in(garden, steps: 4), zoom))
  for row in 0..wet.height {
    for column in 0..wet.width {
      (dot, dry_dot) = (wet.at(column, row), dry.at(column, row))
      if is_central(column, row, zoom) and colony.ground.blocked[row / zoom][column / zoom] {
        expect dot.blueness() > dry_dot.blueness() + 15
      }

      blocked = blocked_around(colony, column / zoom, row / zoom)
      if blocked == 9 { expect dot.blueness() > 20 }
      if blocked == 0 { expect dot == dry_dot }
    }
  }
}

const deluge = "puddle 12 9 40 from 0"

test "the nest and the leaves can be made out through any number of puddles" {
  wet = picture_of(colony_in(garden + "{deluge}\n".repeat(each(1, 9)), steps: 4))
  (water, hole, mound, leaf) = (wet.at(0, 0), wet.at(8, 9), wet.at(3, 7), wet.at(21, 9))
  expect mound.r > hole.r + 30 and mound.r > water.r + 30
  expect leaf.g > water.g + 30 and leaf.g - leaf.r > mound.g - mound.r + 20
}

test "water that stood for part of an exposure is fainter on the nest and the leaves" {
  (x, y) = each((3, 7), (21, 9))
  blueness = ["", "{deluge} to 1", "{deluge} to 3", deluge].map(line => {
    picture_of(colony_in(garden + line, steps: 4)).at(x, y).blueness()
  })

  expect blueness[0] < blueness[1] < blueness[2] < blueness[3]
}

test "a flood neither hides an earlier trail, nor shows one that's under the nest or a leaf" {
  trails = [Pixel { x: 0, y: 0 }, Pixel { x: 3, y: 7 }, Pixel { x: 15, y: 9 }]
  film = film_of_scent(colony_in(garden), trails, colors.rgb(255, 0, 0))
  colony = colony_in(garden + deluge, steps: 4)
  (lit, bare) = (picture_of(colony, film: film), picture_of(colony))
  expect lit.at(0, 0).r > 250 and lit.at(0, 0).b < 10
  expect lit.at(3, 7) == bare.at(3, 7) and lit.at(15, 9) == bare.at(15, 9)
}

test "a stone stays above the water, on the nest and the leaves too" {
  stone = "stone 14 9 3"
  dry = picture_of(colony_in(garden + stone, steps: 4))
  wet = picture_of(colony_in(garden + "{stone}\n{deluge}", steps: 4))
  for x in 12..=16 { expect wet.at(x, 9) == dry.at(x, 9) }
}

// The picture of 2000 steps in a scene that has just a nest and these puddles.
fn picture_of_water(puddles: [Text]) -> Ppm {
  setting = "size 200 200\nants 0\nnest 30 100 6"
  picture_of(colony_in("{setting}\n{puddles.join("\n")}", steps: 2000))
}

fn stream(schedule: Str) -> List<Text> {
  List.filled_by(21, index => "puddle 150 {10 * index} 25 {schedule}")
}

test "a stream that dried is as faint as one puddle that did" {
  expect picture_of_water(stream("from 0 to 1000")).at(150, 195) == Dot { r: 21, g: 41, b: 63 }
}

test "a puddle that keeps coming back is as faint as one that stood as long at a stretch" {
  spells = List.filled_by(20, index => "puddle 150 100 25 from {100 * index} to {100 * index + 10}")
  expect picture_of_water(spells).at(150, 100) == Dot { r: 27, g: 31, b: 43 }
}

test "a stream is deep all along its middle" {
  image = picture_of_water(stream("from 0"))
  for y in 0..200 { expect image.at(150, y) == Dot { r: 18, g: 48, b: 74 } }
}

type Step = Int where 0 <= it < 8
type Lapse = Int where 1 <= it <= 8

// Two or more of these in a picture of 24 by 18 often overlap.
data Shower { x: Column, y: Row, radius: Radius, appears: Step, lasts: Lapse }

fn Shower.area(self) -> Disc { Disc { x: @x, y: @y, radius: 2 * @radius } }

fn Shower.line(self) -> Text {
  "puddle {@x} {@y} {2 * @radius} from {@appears} to {@appears + @lasts}"
}

fn showery_scene(showers: [Shower]) -> Text {
  lines = showers.map(shower => shower.line()).join("\n")
  "size 24 18\nants 0\nnest 12 3 3\npatch oak 20 13 4 5\n{lines}"
}

// The picture of steps 2 to 6, so that water may stand before it, during it and after it.
fn picture_of_showers(showers: [Shower], zoom: Zoom = 1) -> Ppm {
  picture_of(colony_in(showery_scene(showers), steps: 7), zoom, start: 2)
}

// For how many of those steps each pixel blocked the ants.
fn blocked_steps(showers: [Shower]) -> List<List<Int>> {
  var colony = colony_in(showery_scene(showers))
  var counts = List.filled(18, List.filled(24, 0))
  for step in 0..7 {
    colony.advance()
    for y, row in colony.ground.blocked {
      for x, is_blocked in row { counts[y][x] += Int(is_blocked and step >= 2) }
    }
  }

  counts
}

// The pictures of this puddle alone, if it stood for none of those steps, for one, and so on.
fn lone_pictures(shower: Shower) -> List<Ppm> {
  List.filled_by(6, lasts => {
    picture_of_showers(if lasts == 0 { [] } else { [Shower { ..shower, appears: 2, lasts }] })
  })
}

fn Dot.is_like(self, other: Dot) -> Bool {
  (@r - other.r).abs() <= 1 and (@g - other.g).abs() <= 1 and (@b - other.b).abs() <= 1
}

test "a spot looks as it would if its deepest puddle alone stood for all of its wet steps" (
  showers: [Shower; 4],
) {
  image = picture_of_showers(showers)
  seen = showers.filter(shower => shower.appears < 7 and shower.appears + shower.lasts > 2)
  (alone, dry) = (seen.map(lone_pictures), picture_of_showers([]))
  for y, row in blocked_steps(showers) {
    for x, steps in row {
      depths = seen.map(shower => Shape.of(shower.area()).depth(Pixel { x, y }.point()))
      if depths.any(depth => depth.abs() < 0.5) { continue }  // A shore is blended.

      // A puddle darkens toward its middle, whatever its size. The larger one wins a tie.
      deepest = List
        .filled_by(seen.size, at => (depths[at], F32(seen[at].area().radius)))
        .find_max_by(((depth, radius)) => (depth / radius, radius))
      expected = if deepest is some(at) { alone[at][steps] } else { dry }
      expect image.at(x, y).is_like(expected.at(x, y))
    }
  }
}

// The puddle's line as one line for each of its steps before the scene ends.
fn Shower.split(self) -> List<Shower> {
  List.filled_by(min(@lasts, 8 - @appears), step => {
    Shower { ..self, appears: @appears + step, lasts: 1 }
  })
}

fn Ppm.is_like(self, other: Ppm) -> Bool {
  every at, dot in @dots { dot.is_like(other.dots[at]) }
}

test "reordering puddle lines, repeating them or splitting their schedules changes no picture" (
  showers: [Shower; 3],
) {
  zoom: Zoom = each(1, 2)
  rewritten = each(
    showers.reversed(),
    [showers[1], showers[2], showers[0]],
    showers.flat_map(shower => [shower, shower]),
    showers.flat_map(shower => shower.split()),
  )
  expect picture_of_showers(rewritten, zoom).is_like(picture_of_showers(showers, zoom))
}

import colors
import ./geometry { Pixel }
import ./testing/colonies { colony_in }
import ./testing/paintings {
  Column, Radius, Row, blocked_around, film_of_scent, is_central, picture_of,
}
import ./testing/ppm_reader { Ppm }

const still_life = """
  size 80 20
  ants 0
  nest 10 10 6
  patch oak 30 10 8 5
  stone 50 10 6
  """

test "the nest is brown, leaves are green and a stone is gray" {
  image = picture_of(colony_in(still_life, steps: 1))
  expect (image.width, image.height) == (80, 20)
  (nest, leaf, stone) = (image.at(6, 10), image.at(34, 10), image.at(50, 10))
  expect nest.r > 120 and nest.r > nest.g > nest.b
  expect leaf.g > 90 and leaf.g > leaf.r and leaf.g > leaf.b
  expect stone.b > 80 and stone.r - stone.b < 20
}

test "a bare patch has lost its green" {
  full = picture_of(colony_in(still_life, steps: 1))
  bare = picture_of(colony_in(still_life.replace("8 5", "8 0"), steps: 1))
  expect [25, 26, 34, 35].sum(x => full.at(x, 10).g - bare.at(x, 10).g) > 100
}

// Its nest is in the top left corner.
const clearing = "size 24 18\nants 0\nnest 0 0 1\n"

// Whether the center of a row or column of the picture is less than a pixel of the grid from the
// center of one of the grid's.
fn is_beside(in_picture: Int, on_grid: Int, zoom: Int) -> Bool {
  (2 * in_picture + 1 - (2 * on_grid + 1) * zoom).abs() < 2 * zoom
}

test "scent is painted just where it lay, at any zoom and out to the border" {
  zoom: Zoom = each(1, 2, 3, 4)
  (x, y) = each((9, 5), (23, 0), (0, 17), (23, 17))
  colony = colony_in(clearing, steps: 1)
  film = film_of_scent(colony, [Pixel { x, y }], colors.rgb(255, 255, 255))
  (lit, bare) = (picture_of(colony, zoom, film: film), picture_of(colony, zoom))
  expect (lit.width, lit.height) == (24 * zoom, 18 * zoom)
  for row in 0..lit.height {
    for column in 0..lit.width {
      is_lit = lit.at(column, row) != bare.at(column, row)
      expect is_lit == (is_beside(column, x, zoom) and is_beside(row, y, zoom))
    }
  }
}

test "the strongest trail has its period's color, to within a hundredth" (r: u8, g: u8, b: u8) {
  colony = colony_in(clearing, steps: 1)
  film = film_of_scent(colony, [Pixel { x: 9, y: 5 }], colors.rgb(r, g, b))
  dot = picture_of(colony, film: film).at(9, 5)
  expect (dot.r - r).abs() <= 2 and (dot.g - g).abs() <= 2 and (dot.b - b).abs() <= 2
}

test "a zoomed picture shows the same things in the same places" {
  colony = colony_in(clearing + "stone 6 11 4\npuddle 18 11 4 from 0\npatch oak 13 3 3 5", steps: 1)
  film = film_of_scent(colony, [Pixel { x: 21, y: 2 }], colors.rgb(255, 0, 0))
  (small, large) = (picture_of(colony, film: film), picture_of(colony, zoom: 3, film: film))
  for (x, y) in [(6, 11), (8, 13), (18, 11), (16, 9), (21, 2), (22, 2), (12, 17), (23, 17)] {
    expect large.at(3 * x + 1, 3 * y + 1) == small.at(x, y)
  }
}

test "a stone or a puddle is painted on all the ground that it blocks, and at most a pixel more" (
  x: Column,
  y: Row,
  radius: Radius,
) {
  zoom: Zoom = each(1, 2, 3)
  line = each("stone {x} {y} {radius}", "puddle {x} {y} {radius} from 0")
  colony = colony_in(clearing + line, steps: 1)
  (image, bare) = (picture_of(colony, zoom), picture_of(colony_in(clearing, steps: 1), zoom))
  for row in 0..image.height {
    for column in 0..image.width {
      is_painted = image.at(column, row) != bare.at(column, row)
      if is_central(column, row, zoom) and colony.ground.blocked[row / zoom][column / zoom] {
        expect is_painted
      }

      blocked = blocked_around(colony, column / zoom, row / zoom)
      if blocked == 0 or blocked == 9 { expect is_painted == (blocked == 9) }
    }
  }
}

// The sum of the green in the columns `left..right`.
fn green_in(image: Ppm, left: Int, right: Int) -> Int {
  var green = 0
  for y in 0..image.height {
    for x in left..right { green += image.at(x, y).g }
  }

  green
}

// The oak has so many pieces that it never looks any smaller.
const two_patches = """
  size 110 20
  ants 60
  nest 55 10 2
  patch oak 10 10 7 4000000000
  patch ash 100 10 7 100
  """

test "each patch is cut back as its own pieces are taken" {
  var colony = colony_in(two_patches)
  var oak = List<Int>(), ash = List<Int>()
  for pieces_left in [100, 50, 0] {
    colony.advance()
    while colony.harvest.at_patch[1] > pieces_left and colony.step < 2000 { colony.advance() }
    image = picture_of(colony)
    oak.push(green_in(image, 0, 20))
    ash.push(green_in(image, 90, 110))
  }

  expect oak[0] == oak[1] == oak[2] and ash[0] > ash[1] > ash[2]
}

// Whether each row's edge is within a pixel or so of halfway between those above and below it.
fn is_smooth(edges: [Int]) -> Bool {
  every y in 1..edges.size - 1 { (edges[y - 1] - 2 * edges[y] + edges[y + 1]).abs() <= 2 }
}

test "a huge puddle or stone has a smooth edge, on the ground and in the picture" {
  line = each("puddle 20000 50000 46751 from 0", "stone 20000 50000 46751")
  text = "size 900 120\nants 0\nnest 5 5 3"
  colony = colony_in("{text}\n{line}", steps: 1)
  image = picture_of(colony)
  soil = picture_of(colony_in(text, steps: 1))
  blocked = colony.ground.blocked.map(row => row.count(is_blocked => is_blocked))
  painted = List.filled_by(120, y => {
    List.filled_by(900, x => image.at(x, y) != soil.at(x, y)).count(is_painted => is_painted)
  })

  expect 0 < blocked[0] < blocked[119] < 900
  expect is_smooth(blocked) and is_smooth(painted)
}

import random
import ./contours
import ./geometry { Vertex }
import ./testing/plain_crumbs { Flags }
import ./testing/polygons { center_of, distance_to, point_of, winding }
import ./testing/sketches { sketched_exposure, sketched_ground }

// In the rows, 5 to 9 are inked, # is blocked throughout, and the rest is clear.
fn sketched_ink(rows: [Str]) -> Ink { Ink.new(sketched_exposure(rows), 5) }

fn cleaned_ink(rows: [Str], limit: CrumbLimit) -> Ink {
  cleaned(sketched_ink(rows), limit, sketched_ground(rows).blocked)
}

fn flags_of(ink: Ink) -> Flags {
  List.filled_by(ink.size.height, y => {
    List.filled_by(ink.size.width, x => ink.covers(Pixel { x, y }))
  })
}

fn rows_of(flags: Flags) -> List<Text> {
  flags.map(row => row.map(is_inked => if is_inked { "9" } else { "." }).join(""))
}

fn cleaned_rows(rows: [Str], limit: CrumbLimit) -> List<Text> {
  rows_of(flags_of(cleaned_ink(rows, limit)))
}

test "a speck has at most the limit's pixels, and may lie on the border" {
  expect cleaned_rows(["9.99.999"], 0) == ["9.99.999"]
  expect cleaned_rows(["9.99.999"], 2) == [".....999"]
  expect cleaned_rows(["9.99.999"], 3) == ["........"]
}

test "inked pixels that only touch at a corner are separate specks" {
  expect cleaned_rows(["99..", "99..", "..9.", "...9"], 1) == ["99..", "99..", "....", "...."]
}

test "a group is measured whole, however many arms it has" {
  comb = ["..9.9", "9.9.9", "99999"]
  expect cleaned_rows(comb, 9) == ["..9.9", "9.9.9", "99999"]
  expect cleaned_rows(comb, 10) == [".....", ".....", "....."]
}

test "a pinhole has at most the limit's pixels" {
  rows = ["999999", "9.9..9", "999999"]
  expect cleaned_rows(rows, 1) == ["999999", "999..9", "999999"]
  expect cleaned_rows(rows, 2) == ["999999", "999999", "999999"]
}

test "clear pixels that touch at a corner are one pinhole" {
  rows = ["9999", "9.99", "99.9", "9999"]
  expect cleaned_rows(rows, 1) == ["9999", "9.99", "99.9", "9999"]
  expect cleaned_rows(rows, 2) == ["9999", "9999", "9999", "9999"]
}

test "a clear group with a pixel on the border is no pinhole" {
  expect cleaned_rows(["99.99", "99999", ".999.", "99999", "99.99"], 2)
    == ["99.99", "99999", ".999.", "99999", "99.99"]
  expect cleaned_rows(["999", "9.9", "99."], 2) == ["999", "9.9", "99."]
}

test "specks are dropped before pinholes are measured" {
  expect cleaned_rows(["999", "9.9", "999"], 8) == ["...", "...", "..."]
  rows = ["99999", "9...9", "9.9.9", "9...9", "99999"]
  expect cleaned_rows(rows, 8)[2] == "9...9" and cleaned_rows(rows, 9)[2] == "99999"
}

test "a stone or water in a pinhole stays clear, and counts toward its size" {
  rows = ["99999", "9.#.9", "99999"]
  expect cleaned_rows(rows, 3)[1] == "99.99" and cleaned_rows(rows, 2)[1] == "9...9"
}

test "the largest crumb has 1000 pixels" {
  block = List.filled(25, "9".repeat(40) + ".")
  expect cleaned_ink(block, 1000).count() == 0
  expect cleaned_ink(block + ["9" + ".".repeat(40)], 1000).count() == 1001

  wall: List<Text> = ["9".repeat(1003)]
  expect cleaned_ink(wall + ["9{".".repeat(1000)}99"] + wall, 1000).count() == 3009
  expect cleaned_ink(wall + ["9{".".repeat(1001)}9"] + wall, 1000).count() == 2008
}

type Small = Int where 1 <= it <= 14

// `clear` has the marks to choose from for a pixel that isn't inked.
fn random_rows(seed: u16, width: Small, height: Small, clear: [Str]) -> List<Text> {
  var rng = random.new(seed)
  density = 3 + rng.below(7)
  List.filled_by(
    height,
    _ => List
      .filled_by(width, _ => {
        if rng.below(10) < density {
          "{5 + rng.below(5)}"
        } else {
          "{clear[rng.below(clear.size)]}"
        }
      })
      .join(""),
  )
}

test "any ink is cleaned as a plain search would" (
  seed: u16,
  width: Small,
  height: Small,
  limit: Small,
) {
  rows = random_rows(seed, width, height, [".", "3", "#"])
  (inked, blocked) = (flags_of(sketched_ink(rows)), sketched_ground(rows).blocked)
  expect flags_of(cleaned_ink(rows, limit)) == plain_crumbs.clean(inked, limit, blocked)
}

test "just the cleaned ink's centers are inside its outlines, and none is in doubt" (
  seed: u16,
  limit: Small,
) {
  rows = random_rows(seed, 9, 9, [".", "3", "#"])
  ink = cleaned_ink(rows, limit)
  traced = contours.outlines(ink, sketched_exposure(rows)).map(outline => outline.map(point_of))
  for y, row in flags_of(ink) {
    for x, is_inked in row {
      expect winding(traced, center_of(x, y)) == Int(is_inked)
      expect traced.all(outline => distance_to(outline, center_of(x, y)) > 0.03)
    }
  }
}

// An outline may begin at any of its vertices, so it's compared by its sides.
fn shapes_of(ink: Ink, rows: [Str]) -> List<Set<(Vertex, Vertex)>> {
  contours.outlines(ink, sketched_exposure(rows)).map(outline => {
    Set.of(List.filled_by(outline.size, at => (outline[at], outline[(at + 1) % outline.size])))
  })
}

test "an outline that isn't cleaned away keeps its exact shape" (seed: u16, limit: Small) {
  rows = random_rows(seed, 12, 12, [".", "1", "4"])
  before = shapes_of(sketched_ink(rows), rows)
  expect shapes_of(cleaned_ink(rows, limit), rows).all(shape => before.has(shape))
}

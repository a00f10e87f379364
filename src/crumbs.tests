import random
import ./plain_crumbs { Flags }
import ./sketches { sketched_exposure }

// In the rows, 9 is inked and the rest is clear.
fn sketched_ink(rows: [Str]) -> Ink { Ink.new(sketched_exposure(rows), 5) }

fn flags_of(ink: Ink) -> Flags {
  List.filled_by(ink.size.height, y => {
    List.filled_by(ink.size.width, x => ink.covers(Pixel { x, y }))
  })
}

fn rows_of(flags: Flags) -> List<Text> {
  flags.map(row => row.map(is_inked => if is_inked { "9" } else { "." }).join(""))
}

fn cleaned(rows: [Str], limit: CrumbLimit) -> List<Text> {
  rows_of(flags_of(without_specks(sketched_ink(rows), limit)))
}

test "a speck has at most the limit's pixels, and may lie on the border" {
  expect cleaned(["9.99.999"], 0) == ["9.99.999"]
  expect cleaned(["9.99.999"], 2) == [".....999"]
  expect cleaned(["9.99.999"], 3) == ["........"]
}

test "inked pixels that only touch at a corner are separate specks" {
  expect cleaned(["99..", "99..", "..9.", "...9"], 1) == ["99..", "99..", "....", "...."]
}

test "a group is measured whole, however many arms it has" {
  comb = ["..9.9", "9.9.9", "99999"]
  expect cleaned(comb, 9) == ["..9.9", "9.9.9", "99999"]
  expect cleaned(comb, 10) == [".....", ".....", "....."]
}

test "the largest speck has 1000 pixels" {
  block = List.filled(25, "9".repeat(40) + ".")
  expect without_specks(sketched_ink(block), 1000).count() == 0
  expect without_specks(sketched_ink(block + ["9" + ".".repeat(40)]), 1000).count() == 1001
}

type Small = Int where 1 <= it <= 14

test "any ink is cleaned as a plain search would" (
  seed: u16,
  width: Small,
  height: Small,
  limit: Small,
) {
  var rng = random.new(seed)
  density = each(3, 6, 8)
  inked = List.filled_by(height, _ => List.filled_by(width, _ => rng.below(10) < density))
  expect cleaned(rows_of(inked), limit) == rows_of(plain_crumbs.drop_specks(inked, limit))
}

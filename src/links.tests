import random
import ./ground { footprint }
import ./testing/plain_links { shortest_chain }
import ./testing/sketches { sketched_ground }

// The nest covers the top left pixel and the two beside it.
const corner = Disc { x: 0, y: 0, radius: 1 }

// A patch that's just off the right edge, and so covers one pixel of a ground that's 5 wide.
fn patch_in_row(y: Int) -> Disc { Disc { x: 5, y, radius: 1 } }

// The size of the chain to a patch at the end of each row, where 5 footprints are strong.
fn chain_sizes(rows: [Str]) -> List<Int?> {
  patches = List.filled_by(rows.size, y => patch_in_row(y))
  chains = find_chains(sketched_ground(rows), 5 * footprint, corner, patches)
  chains.map(found => found.map(chain => chain.size))
}

test "scent that's exactly strong enough links a patch, and one weak pixel breaks the link" {
  expect chain_sizes(["55555"]) == [4]
  expect chain_sizes(["99949"]) == [none]
}

test "a chain may wind, and the shortest is found" {
  expect chain_sizes(["9.999", "9.9.9", "999.."]) == [8, 9, none]
}

test "pixels that only touch at a corner aren't a chain" {
  expect chain_sizes(["999#.", "..#99"]) == [none, none]
}

test "a strong trail that stops short of the nest links nothing" {
  expect chain_sizes(["..999"]) == [none]
}

type Offset = Int where 0 <= it < 9
type Radius = Int where 1 <= it <= 2

test "on any ground, the chain is as short as a plain search's" (
  seed: u16,
  x: Offset,
  y: Offset,
  radius: Radius,
) {
  var rng = random.new(seed)
  rows = List.filled_by(
    9,
    _ => List.filled_by(9, _ => ["#", "4", "5", "5", "9", "9"][rng.below(6)]).join(""),
  )
  nest = Disc { x, y, radius }
  patches = List.filled_by(9, row => Disc { x: 8 - row % 2, y: row, radius: 1 })
  chains = find_chains(sketched_ground(rows), 5 * footprint, nest, patches)
  is_strong = rows.map(row => row.bytes.map(mark => mark is '5' | '9'))
  for index, patch in patches {
    expect chains[index].map(chain => chain.size) == shortest_chain(is_strong, patch, nest)
  }
}

import ./ground { footprint }
import ./sketches { sketched_ground }

// The nest covers the top left pixel and the two beside it.
const corner = Disc { x: 0, y: 0, radius: 1 }

// A patch that's just off the right edge, and so covers one pixel of a ground that's 5 wide.
fn patch_in_row(y: Int) -> Disc { Disc { x: 5, y, radius: 1 } }

// The size of the chain to a patch at the end of each row, where 5 footprints are strong.
fn chain_sizes(rows: [Str]) -> List<Int?> {
  patches = List.filled_by(rows.size, y => patch_in_row(y))
  chains = find_chains(sketched_ground(rows), 5 * footprint, corner, patches)
  chains.map(found => found.map(chain => chain.size))
}

test "scent that's exactly strong enough links a patch, and one weak pixel breaks the link" {
  expect chain_sizes(["55555"]) == [4]
  expect chain_sizes(["99949"]) == [none]
}

test "a chain may wind, and the shortest is found" {
  expect chain_sizes(["9.999", "9.9.9", "999.."]) == [8, 9, none]
}

test "pixels that only touch at a corner aren't a chain" {
  expect chain_sizes(["999#.", "..#99"]) == [none, none]
}

test "a strong trail that stops short of the nest links nothing" {
  expect chain_sizes(["..999"]) == [none]
}

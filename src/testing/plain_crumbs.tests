// A slow, plain cleaning of the ink, which shares no code with crumbs.stet.

// A row of flags for each y.
pub type Flags = List<List<Bool>>

const sides = [(-1, 0), (1, 0), (0, -1), (0, 1)]
const corners = [(-1, -1), (1, -1), (-1, 1), (1, 1)]

pub fn clean(inked: Flags, limit: Int, blocked: Flags) -> Flags {
  var left = drop_specks(inked, limit)
  (right, bottom) = (inked[0].size - 1, inked.size - 1)
  for group in groups(left, false, sides[..] + corners[..]) {
    is_on_border = group.any(((x, y)) => x == 0 or y == 0 or x == right or y == bottom)
    if group.size > limit or is_on_border { continue }
    for (x, y) in group { left[y][x] = not blocked[y][x] }
  }

  left
}

fn drop_specks(inked: Flags, limit: Int) -> Flags {
  var left = inked
  for group in groups(inked, true, sides) {
    if group.size > limit { continue }
    for (x, y) in group { left[y][x] = false }
  }

  left
}

// All the whole groups of pixels that have this flag, and are joined by these moves.
fn groups(flags: Flags, flag: Bool, moves: [(Int, Int)]) -> List<List<(Int, Int)>> {
  var ungrouped = Set<(Int, Int)>(), found = List<List<(Int, Int)>>()
  for y, row in flags {
    for x, other in row {
      if other == flag { ungrouped.add((x, y)) }
    }
  }

  while not ungrouped.is_empty() {
    var waiting: List<(Int, Int)> = [ungrouped.key_at(0)], group = List<(Int, Int)>()
    while waiting.pop() is some((x, y)) {
      if not ungrouped.swap_remove((x, y)) { continue }
      group.push((x, y))
      waiting.append(moves.map(((across, down)) => (x + across, y + down)))
    }

    found.push(group)
  }

  found
}

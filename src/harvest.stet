// Where every leaf piece is. Ants and patches are known by their positions in the scene's order.
import ./scene { Count, Patch }

// The whereabouts of one patch's pieces.
pub data Tally { at_patch: Int, carried: Int, in_nest: Int }

pub type Harvest {
  pub readonly pieces: List<Count>,  // what each patch began with
  pub readonly at_patch: List<Count>,
  pub readonly in_nest: List<Count>,
  pub readonly loads: List<Size?>,  // for each ant, the patch whose piece it carries
}
  claim @at_patch.size == @pieces.size and @in_nest.size == @pieces.size
  claim every load in @loads {
    if load is some(patch) { patch < @pieces.size }
  }
  // Every piece is at its patch, being carried or in the nest.
  claim every patch in 0..@pieces.size {
    @at_patch[patch] + @loads.count(load => load == patch) + @in_nest[patch] == @pieces[patch]
  }

// How many ants had the load `from` before, and have the load `to` after.
pub spec fn moves(before: [Size?], after: [Size?], from: Size?, to: Size?) -> Int {
  range_list(0, min(before.size, after.size)).count(ant => before[ant] == from and after[ant] == to)
}

// A patch loses just the pieces that ants picked up, and the nest gains just those that they put
// down, so no piece gets from one to the other without being carried.
pub spec fn is_moved_by_ants(before: Harvest, after: Harvest) -> Bool {
  after.pieces == before.pieces and every patch in 0..after.pieces.size {
    after.at_patch[patch] == before.at_patch[patch] - moves(before.loads, after.loads, none, patch)
      and after.in_nest[patch]
        == before.in_nest[patch] + moves(before.loads, after.loads, patch, none)
  }
}

// That stays true when one more ant picks up a piece or puts one down.
pub proof fn one_more_move(first: Harvest, before: Harvest, after: Harvest, ant: Size) {
  require is_moved_by_ants(first, before), after.pieces == before.pieces
  require ant < first.loads.size, first.loads.size == before.loads.size == after.loads.size
  require before.loads[ant] == first.loads[ant]
  require after.loads == before.loads.with_item_at(ant, after.loads[ant])
  require every patch in 0..after.pieces.size {
    is_cut = before.loads[ant] is none and after.loads[ant] == patch
    is_delivered = before.loads[ant] == patch and after.loads[ant] is none
    after.at_patch[patch] == before.at_patch[patch] - Int(is_cut)
      and after.in_nest[patch] == before.in_nest[patch] + Int(is_delivered)
  }

  claim is_moved_by_ants(first, after)
}

pub fn Harvest.new(patches: [Patch], ants: Count) -> Harvest {
  claim result.pieces == patches.map(patch => patch.pieces) and result.at_patch == result.pieces
  claim result.loads.size == ants

  pieces = patches.map(patch => patch.pieces)
  Harvest {
    pieces,
    at_patch: pieces,
    in_nest: List.filled(patches.size, Count(0)),
    loads: List.filled_by(ants, _ => none),
  }
}

// The ant takes a piece, unless it has one already or the patch is bare.
pub fn Harvest.cut(edit self, ant: Size, patch: Size) {
  require ant < @loads.size, patch < @pieces.size
  claim @pieces == old @pieces and @in_nest == old @in_nest and @loads.size == old @loads.size
  claim every other in 0..@loads.size {
    if other != ant { @loads[other] == (old @loads)[other] }
  }

  claim @loads[ant]
    == if (old @loads)[ant] is none and (old @at_patch)[patch] > 0 {
      patch
    } else {
      (old @loads)[ant]
    }

  if @loads[ant] is none and @at_patch[patch] > 0 {
    @at_patch[patch] -= 1
    @loads[ant] = patch
  }
}

// The ant leaves its piece in the nest, if it has one.
pub fn Harvest.deliver(edit self, ant: Size) {
  require ant < @loads.size
  claim @pieces == old @pieces and @at_patch == old @at_patch and @loads.size == old @loads.size
  claim every other in 0..@loads.size {
    if other != ant { @loads[other] == (old @loads)[other] }
  }

  claim @loads[ant] is none

  patch = @loads[ant] else return
  @loads[ant] = none
  @in_nest[patch] += 1
}

pub fn Harvest.tally(self, patch: Size) -> Tally {
  require patch < @pieces.size
  claim result.at_patch + result.carried + result.in_nest == @pieces[patch]
  claim result.at_patch == @at_patch[patch] and result.in_nest == @in_nest[patch]

  carried = @loads.count(load => load == patch)
  Tally { at_patch: @at_patch[patch], carried, in_nest: @in_nest[patch] }
}

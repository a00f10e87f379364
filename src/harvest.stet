// Where every leaf piece is. Ants and patches are known by their positions in the scene's order.
import ./scene { Count, Patch }

// The whereabouts of one patch's pieces.
pub data Tally { at_patch: Int, carried: Int, in_nest: Int }

pub type Harvest {
  pub readonly pieces: List<Count>,  // what each patch began with
  pub readonly at_patch: List<Count>,
  pub readonly in_nest: List<Count>,
  pub readonly loads: List<Size?>,  // for each ant, the patch whose piece it carries
}
  claim @at_patch.size == @pieces.size and @in_nest.size == @pieces.size
  claim every load in @loads {
    if load is some(patch) { patch < @pieces.size }
  }
  // Every piece is at its patch, being carried or in the nest.
  claim every patch in 0..@pieces.size {
    @at_patch[patch] + @loads.count(load => load == patch) + @in_nest[patch] == @pieces[patch]
  }

pub fn Harvest.new(patches: [Patch], ants: Count) -> Harvest {
  claim result.pieces == patches.map(patch => patch.pieces) and result.at_patch == result.pieces
  claim result.loads.size == ants

  pieces = patches.map(patch => patch.pieces)
  Harvest {
    pieces,
    at_patch: pieces,
    in_nest: List.filled(patches.size, Count(0)),
    loads: List.filled_by(ants, _ => none),
  }
}

// The ant takes a piece, unless it has one already or the patch is bare.
pub fn Harvest.cut(edit self, ant: Size, patch: Size) {
  require ant < @loads.size, patch < @pieces.size
  claim @pieces == old @pieces and @in_nest == old @in_nest and @loads.size == old @loads.size
  claim every other in 0..@loads.size {
    if other != ant { @loads[other] == (old @loads)[other] }
  }

  claim @loads[ant]
    == if (old @loads)[ant] is none and (old @at_patch)[patch] > 0 {
      patch
    } else {
      (old @loads)[ant]
    }

  if @loads[ant] is none and @at_patch[patch] > 0 {
    @at_patch[patch] -= 1
    @loads[ant] = patch
  }
}

// The ant leaves its piece in the nest, if it has one.
pub fn Harvest.deliver(edit self, ant: Size) {
  require ant < @loads.size
  claim @pieces == old @pieces and @at_patch == old @at_patch and @loads.size == old @loads.size
  claim every other in 0..@loads.size {
    if other != ant { @loads[other] == (old @loads)[other] }
  }

  claim @loads[ant] is none

  patch = @loads[ant] else return
  @loads[ant] = none
  @in_nest[patch] += 1
}

pub fn Harvest.tally(self, patch: Size) -> Tally {
  require patch < @pieces.size
  claim result.at_patch + result.carried + result.in_nest == @pieces[patch]
  claim result.at_patch == @at_patch[patch] and result.in_nest == @in_nest[patch]

  carried = @loads.count(load => load == patch)
  Tally { at_patch: @at_patch[patch], carried, in_nest: @in_nest[patch] }
}

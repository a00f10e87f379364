// What's found of each patch as a period ends. The report and the guides both show it.
import ./colony { Colony }
import ./geometry { Pixel }
import ./ground { footprint }
import ./harvest { Tally }
import ./links { is_chain }

// `chain` is a shortest chain from the patch to the nest, or none if the patch isn't linked.
pub data Finding { chain: List<Pixel>?, pieces: Tally }

pub fn Finding.chain_size(self) -> Size? {
  claim if @chain is some(chain) { result == chain.size } else { result is none }

  @chain.map(chain => chain.size)
}

// Whether these pixels link the patch to the nest as the colony stands now.
pub spec fn links_patch(chain: [Pixel], colony: Colony, patch: Size) -> Bool {
  scene = colony.scene
  patch < scene.patches.size
    and is_chain(
      chain,
      colony.ground,
      scene.strong * footprint,
      scene.patches[patch].area,
      scene.nest,
    )
}

// Returns a finding for each patch, in the scene's order.
pub fn survey(colony: Colony) -> List<Finding> {
  claim result.size == colony.scene.patches.size

  // A patch is linked by a real chain, or else there's none.
  claim every patch, finding in result {
    if finding.chain is some(chain) {
      links_patch(chain, colony, patch)
    } else {
      every chain: List<Pixel> { not links_patch(chain, colony, patch) }
    }
  }

  // Each count is the harvest's own, and no piece is left out of them.
  claim every patch, finding in result {
    finding.pieces.at_patch == colony.harvest.at_patch[patch]
      and finding.pieces.carried == colony.harvest.loads.count(load => load == patch)
      and finding.pieces.in_nest == colony.harvest.in_nest[patch]
  }

  claim every patch, finding in result {
    finding.pieces.at_patch + finding.pieces.carried + finding.pieces.in_nest
      == colony.scene.patches[patch].pieces
  }

  scene = colony.scene
  areas = scene.patches.map(patch => patch.area)
  chains = links.find_chains(colony.ground, scene.strong * footprint, scene.nest, areas)
  List.filled_by(chains.size, patch => Finding {
    chain: chains[patch],
    pieces: colony.harvest.tally(patch),
  })
}

// What's printed at the end of each period.
import ./colony { Colony }
import ./ground { footprint }
import ./harvest { Tally }
import ./ink { Ink }
import ./links { is_chain }
import ./geometry { Pixel }
import ./scene { Period, Span }

// `chain` is the number of pixels in a shortest chain to the nest, or none if the patch isn't
// linked.
pub data Finding { chain: Size?, pieces: Tally }

// Whether these pixels link the patch to the nest as the colony stands now.
pub spec fn links_patch(chain: [Pixel], colony: Colony, patch: Size) -> Bool {
  scene = colony.scene
  patch < scene.patches.size
    and is_chain(
      chain,
      colony.ground,
      scene.strong * footprint,
      scene.patches[patch].area,
      scene.nest,
    )
}

// Returns the chain that links each patch, in the scene's order, or none if it isn't linked.
pub fn patch_chains(colony: Colony) -> List<List<Pixel>?> {
  claim result.size == colony.scene.patches.size
  claim every patch, found in result {
    if found is some(chain) {
      links_patch(chain, colony, patch)
    } else {
      every chain: List<Pixel> { not links_patch(chain, colony, patch) }
    }
  }

  scene = colony.scene
  areas = scene.patches.map(patch => patch.area)
  links.find_chains(colony.ground, scene.strong * footprint, scene.nest, areas)
}

// Returns a finding for each patch, in the scene's order.
pub fn survey(colony: Colony) -> List<Finding> {
  claim result.size == colony.scene.patches.size
  claim every patch, finding in result {
    (finding.chain is not none) == any chain: List<Pixel> { links_patch(chain, colony, patch) }
  }

  // The length that's given is that of a real chain.
  claim every patch, finding in result {
    if finding.chain is some(size) {
      any chain: List<Pixel> { links_patch(chain, colony, patch) and chain.size == size }
    }
  }

  // Each count is the harvest's own, and no piece is left out of them.
  claim every patch, finding in result {
    finding.pieces.at_patch == colony.harvest.at_patch[patch]
      and finding.pieces.carried == colony.harvest.loads.count(load => load == patch)
      and finding.pieces.in_nest == colony.harvest.in_nest[patch]
  }

  claim every patch, finding in result {
    finding.pieces.at_patch + finding.pieces.carried + finding.pieces.in_nest
      == colony.scene.patches[patch].pieces
  }

  chains = patch_chains(colony)
  List.filled_by(chains.size, patch => Finding {
    chain: chains[patch].map(chain => chain.size),
    pieces: colony.harvest.tally(patch),
  })
}

// The report on a period that has just ended. Its `number` counts from 1.
pub fn describe(colony: Colony, number: Int, period: Period) -> Text {
  Span { start, end } = period.steps
  var text = "Period {number}, {period.name} (steps {start} to {end - 1}, {period.tint})\n"
  for patch, finding in survey(colony) {
    text.add("  {colony.scene.patches[patch].name}: {describe_finding(finding)}\n")
  }

  stranded = colony.workers.count(worker => not colony.ground.is_open(worker.at))
  if stranded > 0 {
    text.add("  Waiting for the water to dry: {counted(stranded, "ant")}.\n")
  }

  text
}

// The line that ends a period's report if its trails are inked.
pub fn describe_ink(inks: [Ink]) -> Text {
  counts = inks.map(ink => "{ink.count()} at {ink.tone}")
  "  Inked pixels: {counts.join(", ")}.\n"
}

fn describe_finding(finding: Finding) -> Text {
  Tally { at_patch, carried, in_nest } = finding.pieces
  link = if finding.chain is some(size) {
    "linked by a chain of {counted(size, "pixel")}"
  } else {
    "not linked"
  }

  "{link}. Pieces: {at_patch} at the patch, {carried} carried, {in_nest} in the nest."
}

// Unlike `Int.with_noun`, this puts no commas in the number.
fn counted(count: Int, noun: Str) -> Text {
  if count == 1 { "1 {noun}" } else { "{count} {noun}s" }
}

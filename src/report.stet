// What's printed at the end of each period.
import ./colony { Colony }
import ./findings { Finding }
import ./harvest { Tally }
import ./ink { Ink }
import ./scene { Period, Span }

// The report on a period that has just ended. Its `number` counts from 1.
pub fn describe(colony: Colony, number: Int, period: Period, findings: [Finding]) -> Text {
  Span { start, end } = period.steps
  var text = "Period {number}, {period.name} (steps {start} to {end - 1}, {period.tint})\n"
  for patch, finding in findings {
    line = describe_patch(finding.chain_size(), finding.pieces)
    text.add("  {colony.scene.patches[patch].name}: {line}\n")
  }

  stranded = colony.workers.count(worker => not colony.ground.is_open(worker.at))
  if stranded > 0 {
    text.add("  Waiting for the water to dry: {counted(stranded, "ant")}.\n")
  }

  text
}

// The line that ends a period's report if its trails are inked.
pub fn describe_ink(inks: [Ink]) -> Text {
  counts = inks.map(ink => "{ink.count()} at {ink.tone}")
  "  Inked pixels: {counts.join(", ")}.\n"
}

fn describe_patch(chain_size: Size?, pieces: Tally) -> Text {
  Tally { at_patch, carried, in_nest } = pieces
  link = if chain_size is some(size) {
    "linked by a chain of {counted(size, "pixel")}"
  } else {
    "not linked"
  }

  "{link}. Pieces: {at_patch} at the patch, {carried} carried, {in_nest} in the nest."
}

// Unlike `Int.with_noun`, this puts no commas in the number.
fn counted(count: Int, noun: Str) -> Text {
  if count == 1 { "1 {noun}" } else { "{count} {noun}s" }
}

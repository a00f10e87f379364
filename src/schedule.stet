// When a puddle stands.
import ./scene { Puddle, Span }

pub spec fn is_scheduled(puddle: Puddle, step: Int) -> Bool {
  puddle.appears <= step and not (puddle.dries is some(dries) and dries <= step)
}

pub fn stands(puddle: Puddle, step: Int) -> Bool {
  claim result == is_scheduled(puddle, step)

  if puddle.dries is some(dries) { puddle.appears <= step < dries } else { puddle.appears <= step }
}

// Whether the puddle stands at any of these steps.
pub fn stands_during(puddle: Puddle, steps: Span) -> Bool {
  claim result == any step in steps.start..steps.end { is_scheduled(puddle, step) }

  earliest = max(puddle.appears, steps.start)
  earliest < steps.end and stands(puddle, earliest)
}

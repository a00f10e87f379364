// When a puddle stands.
import ./scene { Puddle }

pub spec fn is_scheduled(puddle: Puddle, step: Int) -> Bool {
  puddle.appears <= step and not (puddle.dries is some(dries) and dries <= step)
}

pub fn stands(puddle: Puddle, step: Int) -> Bool {
  claim result == is_scheduled(puddle, step)

  if puddle.dries is some(dries) { puddle.appears <= step < dries } else { puddle.appears <= step }
}

// Whether the puddle stands at any of the steps `start..end`.
pub fn stands_during(puddle: Puddle, start: Int, end: Int) -> Bool {
  claim result == any step in start..end { is_scheduled(puddle, step) }

  earliest = max(puddle.appears, start)
  earliest < end and stands(puddle, earliest)
}

// Starts a colony for a test from a scene's text.
import ../colony { Colony }
import ../scene_file

// The colony once it has taken this many steps. It takes no notice of periods, so the lines needn't
// have one.
pub fn colony_in(lines: Str, steps: Int = 0) -> Colony {
  var colony = Colony.new(scene_file.parse("{lines}\nperiod all 1"))
  for _ in 0..steps { colony.advance() }
  colony
}

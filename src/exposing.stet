// Runs the colony through a period, and takes a long exposure of its scent.
import ./colony { Colony }
import ./exposure { Exposure }
import ./geometry { Pixel }
import ./obstacles { is_ever_free }
import ./scene { Span, Strength }

// Scent takes about 90 steps to fade by half, so an exposure needn't look at every step.
const steps_per_glimpse = 8

pub fn run_period(edit colony: Colony, steps: Span) -> Exposure {
  proved require colony.step + 1 == steps.start
  claim colony.scene == old colony.scene and colony.step + 1 == steps.end

  // The exposure sees the period's last step, and every eighth one before it, back to its start.
  claim result.glimpses == steps.count().ceil_div(8)
  claim before Exposure.glimpse(exposure, _) {
    glimpses_left = steps.count().ceil_div(8) - 1 - exposure.glimpses
    Colony.advance.calls.size == steps.count() - 8 * glimpses_left
  }

  // No trail shows where a stone or water stood for the whole period, even if one was there before.
  claim every pixel: Pixel {
    if result.total_at(pixel) != 0 { is_ever_free(colony.scene, steps, pixel) }
  }

  // Nor is such a pixel inked.
  claim every pixel: Pixel, tone: Strength {
    if result.reaches(pixel, tone) { result.total_at(pixel) != 0 }
  }

  var exposure = Exposure.new(colony.scene.size)
  for steps_left in reverse 0..steps.count() {
    invariant exposure.glimpses == steps.count().ceil_div(8) - steps_left.ceil_div(8)

    colony.advance()
    if steps_left % steps_per_glimpse == 0 { exposure.glimpse(colony.ground) }
  }

  exposure
}

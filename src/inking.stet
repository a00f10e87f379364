// Decides which pixels of a period's exposure are inked.
import ./crumbs
import ./exposure { Exposure }
import ./geometry { Pixel }
import ./ink { Ink }
import ./lasting
import ./obstacles { is_ever_free }
import ./scene { Scene, Span }

// The ink for each of the scene's tones, from an exposure of these steps.
pub fn ink_period(scene: Scene, steps: Span, exposure: Exposure) -> List<Ink> {
  proved require exposure.size == scene.size
  claim result.map(ink => ink.tone) == scene.tones
  claim every ink in result {
    if scene.despeckle == 0 {
      every pixel: Pixel { ink.covers(pixel) == exposure.reaches(pixel, ink.tone) }
    } else {
      blocked = lasting.mask_throughout(scene, steps)
      ink == crumbs.cleaned(Ink.new(exposure, ink.tone), scene.despeckle, blocked)
    }
  }

  // Ink is only added where the ground was free at some step of the period.
  claim every ink in result, pixel: Pixel {
    if ink.covers(pixel) and not exposure.reaches(pixel, ink.tone) {
      is_ever_free(scene, steps, pixel)
    }
  }

  // With a limit of 0 there are no crumbs, so this only saves time. Cleaning would go through the
  // period's puddles again, and search all of each tone's ink twice.
  if scene.despeckle == 0 { return scene.tones.map(tone => Ink.new(exposure, tone)) }

  blocked = lasting.mask_throughout(scene, steps)
  scene.tones.map(tone => crumbs.cleaned(Ink.new(exposure, tone), scene.despeckle, blocked))
}

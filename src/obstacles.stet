// What it means for a stone or standing water to be on a pixel. These are the terms of the claims,
// and `blockage` is the code that's proved to agree with them.
import ./geometry { Pixel }
import ./scene { Scene, Span }
import ./schedule { is_scheduled }
import ./shape { Shape }

pub spec fn is_blocked(scene: Scene, step: Int, pixel: Pixel) -> Bool {
  scene.stones.any(stone => Shape.of(stone).covers(pixel))
    or scene.puddles.any(
      puddle => is_scheduled(puddle, step) and Shape.of(puddle.area).covers(pixel)
    )
}

// Whether the pixel is in the picture, and has no stone or standing water during this step.
pub spec fn is_free(scene: Scene, step: Int, pixel: Pixel) -> Bool {
  scene.size.contains(pixel) and not is_blocked(scene, step, pixel)
}

pub spec fn is_ever_free(scene: Scene, steps: Span, pixel: Pixel) -> Bool {
  any step in steps.start..steps.end { is_free(scene, step, pixel) }
}

// Whether the pixel is in the picture and off every stone. It may be under water.
pub spec fn is_off_stones(scene: Scene, pixel: Pixel) -> Bool {
  scene.size.contains(pixel) and not scene.stones.any(stone => Shape.of(stone).covers(pixel))
}

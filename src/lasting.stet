// The ground that a stone or water blocks for the whole of a period, where no ink may be added.
import ./blockage { Blockage }
import ./geometry { Mask, Pixel, fits }
import ./obstacles { is_blocked }
import ./scene { Scene, Span }

// Marks the pixels that are blocked at every one of these steps.
pub fn mask_throughout(scene: Scene, steps: Span) -> Mask {
  claim marks_throughout(result, scene, steps)

  var blockage = Blockage.at(scene, steps.start), mask = blockage.mask()
  for step in steps.start + 1..steps.end {
    changed = blockage.advance(scene, step)
    unmark_freed(edit mask, changed, blockage)
  }

  mask
}

pub spec fn marks_throughout(mask: Mask, scene: Scene, steps: Span) -> Bool {
  fits(mask, scene.size) and every pixel: Pixel {
    if scene.size.contains(pixel) {
      mask[pixel.y][pixel.x]
        == every step in steps.start..steps.end { is_blocked(scene, step, pixel) }
    }
  }
}

fn unmark_freed(edit mask: Mask, changed: [Pixel], blockage: Blockage) {
  proved require fits(mask, blockage.size)
  claim fits(mask, blockage.size)
  claim every pixel: Pixel {
    if blockage.size.contains(pixel) {
      is_freed = changed.has(pixel) and not blockage.blocks(pixel)
      mask[pixel.y][pixel.x] == ((old mask)[pixel.y][pixel.x] and not is_freed)
    }
  }

  for pixel in changed {
    if not blockage.blocks(pixel) { mask[pixel.y][pixel.x] = false }
  }
}

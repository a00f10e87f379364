// Long exposures of the scent, and the light that they make once they're tinted.
import colors { Color }
import shading { Rgb, black, srgb }
import ./geometry { Extent, Pixel }
import ./ground { Ground, footprint }

// The mean scent, in footprints, that shows at half of a tint's full brightness.
const half_bright: F32 = 22

// Above 1, this darkens the haze of lone scouts, so that the veins stand out from it.
const contrast: F32 = 1.35

// The scent that lay on each pixel, summed over some glimpses of the ground.
pub type Exposure { totals: List<List<Int>>, glimpses: Int = 0 }

pub fn Exposure.new(size: Extent) -> Exposure {
  Exposure { totals: List.filled(size.height, List.filled(size.width, 0)) }
}

pub fn Exposure.glimpse(edit self, ground: Ground) {
  @glimpses += 1
  @totals.parallel_each((y, edit row) => {
    for x, scent in ground.scent[y] { row[x] += scent }
  })
}

// From 0 to 1.
fn Exposure.brightness(self, pixel: Pixel) -> F32 {
  require @glimpses > 0

  footprints = F32(@totals[pixel.y][pixel.x]) / F32(@glimpses * footprint)
  level = (footprints / half_bright).pow(contrast)
  level / (1 + level)
}

// A pixel is as bright as in its brightest period, and its hue is a weighted mean of the periods'
// tints. Adding the light up instead would bleach a scene that has many periods.
type Grain { weighted_tints: Rgb = black, weight: F32 = 0, brightness: F32 = 0 }

// Any number of tinted exposures, laid over each other.
pub type Film { grains: List<List<Grain>> }

pub fn Film.new(size: Extent) -> Film {
  Film { grains: List.filled(size.height, List.filled(size.width, Grain {})) }
}

pub fn Film.add(edit self, exposure: Exposure, tint: Color) {
  light = srgb(tint.rgba >> 8)
  @grains.parallel_each((y, edit row) => {
    for x, edit grain in row {
      brightness = exposure.brightness(Pixel { x, y })
      weight = brightness.powi(3)  // The period that used a route most decides its hue.
      grain.weighted_tints += light * weight
      grain.weight += weight
      grain.brightness = max(grain.brightness, brightness)
    }
  })
}

// The trails' light at a pixel, and how much of what's under them it hides, from 0 to 1.
pub data Glow { light: Rgb, cover: F32 }

pub fn Film.glow(self, pixel: Pixel) -> Glow {
  grain = @grains[pixel.y][pixel.x]
  if grain.weight == 0 { return Glow { light: black, cover: 0 } }
  Glow { light: grain.weighted_tints / grain.weight * grain.brightness, cover: grain.brightness }
}

// Long exposures of the scent, and the light that they make once they're tinted.
import colors { Color }
import shading { Rgb, Vec2, black, srgb }
import ./geometry { Extent, Pixel }
import ./ground { Ground, footprint }
import ./scene { Strength }

// The mean scent, in footprints, that shows at half of a tint's full brightness.
const half_bright: F32 = 22

// Above 1, this darkens the haze of lone scouts, so that the veins stand out from it.
const contrast: F32 = 1.35

// The scent that lay on each pixel, summed over some glimpses of the ground.
pub type Exposure {
  pub readonly size: Extent,
  pub readonly glimpses: Int = 0,
  totals: List<List<Int>>,
}
  claim @totals.size == @size.height and every row in @totals { row.size == @size.width }

pub spec fn Exposure.total_at(self, pixel: Pixel) -> Int {
  if @size.contains(pixel) { @totals[pixel.y][pixel.x] } else { 0 }
}

pub fn Exposure.new(size: Extent) -> Exposure {
  claim result.size == size and result.glimpses == 0
  claim every pixel: Pixel { result.total_at(pixel) == 0 }

  Exposure { size, totals: List.filled(size.height, List.filled(size.width, 0)) }
}

pub fn Exposure.glimpse(edit self, ground: Ground) {
  proved require ground.size == @size
  claim @size == old @size and @glimpses == old @glimpses + 1
  claim every pixel: Pixel {
    @total_at(pixel) == (old self).total_at(pixel) + ground.scent_at(pixel)
  }

  @glimpses += 1
  @totals.parallel_each((y, edit row) => {
    for x, scent in ground.scent[y] { row[x] += scent }
  })
}

// Whether the pixel is in the picture, and its mean scent is at least `tone` footprints.
pub spec fn Exposure.reaches(self, pixel: Pixel, tone: Strength) -> Bool {
  @size.contains(pixel) and @total_at(pixel) >= tone * footprint * @glimpses
}

// How far a pixel's total is above the least that reaches the tone. It's negative if it's below.
pub fn Exposure.surplus(self, pixel: Pixel, tone: Strength) -> Int {
  require @size.contains(pixel)
  claim (result >= 0) == @reaches(pixel, tone)

  @totals[pixel.y][pixel.x] - tone * footprint * @glimpses
}

pub fn Exposure.has_scent(self, pixel: Pixel) -> Bool { @totals[pixel.y][pixel.x] > 0 }

// From 0 to 1.
fn Exposure.brightness(self, pixel: Pixel) -> F32 {
  require @glimpses > 0

  footprints = F32(@totals[pixel.y][pixel.x]) / F32(@glimpses * footprint)
  level = (footprints / half_bright).pow(contrast)
  level / (1 + level)
}

// A pixel is as bright as in its brightest period, and its hue is a weighted mean of the periods'
// tints. Adding the light up instead would bleach a scene that has many periods.
type Grain { weighted_tints: Rgb = black, weight: F32 = 0, brightness: F32 = 0 }

// Any number of tinted exposures, laid over each other.
pub type Film { grains: List<List<Grain>> }

pub fn Film.new(size: Extent) -> Film {
  Film { grains: List.filled(size.height, List.filled(size.width, Grain {})) }
}

pub fn Film.add(edit self, exposure: Exposure, tint: Color) {
  light = srgb(tint.rgba >> 8)
  @grains.parallel_each((y, edit row) => {
    for x, edit grain in row {
      brightness = exposure.brightness(Pixel { x, y })
      weight = brightness.powi(3)  // The period that used a route most decides its hue.
      grain.weighted_tints += light * weight
      grain.weight += weight
      grain.brightness = max(grain.brightness, brightness)
    }
  })
}

// The trails' light at a pixel, and how much of what's under them it hides, from 0 to 1.
pub data Glow { light: Rgb, cover: F32 }

// Blends the four pixels around the point. The outermost pixels extend to the picture's border.
pub fn Film.glow_at(self, point: Vec2) -> Glow {
  (left, right, across) = straddle(point.x, @grains[0].size)
  (top, bottom, down) = straddle(point.y, @grains.size)
  upper = @glow(Pixel { x: left, y: top }).mix(@glow(Pixel { x: right, y: top }), across)
  lower = @glow(Pixel { x: left, y: bottom }).mix(@glow(Pixel { x: right, y: bottom }), across)
  upper.mix(lower, down)
}

// The indexes on each side of a position, and how far it is from the first to the second.
fn straddle(position: F32, size: Size) -> (Int, Int, F32) {
  before = position.floor()
  (before.to_int_clamped(0, size - 1), (before + 1).to_int_clamped(0, size - 1), position - before)
}

fn Glow.mix(self, other: Glow, share: F32) -> Glow {
  Glow { light: @light.mix(other.light, share), cover: shading.mix(@cover, other.cover, share) }
}

fn Film.glow(self, pixel: Pixel) -> Glow {
  grain = @grains[pixel.y][pixel.x]
  if grain.weight == 0 { return Glow { light: black, cover: 0 } }
  Glow { light: grain.weighted_tints / grain.weight * grain.brightness, cover: grain.brightness }
}

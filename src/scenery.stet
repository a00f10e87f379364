// How the soil, water, nest, leaves and stones look. Each function paints over the color that's
// under it at one spot.
import math { tau }
import shading { Rgb, Vec2, direction, fract, noise, saturate, smoothstep, srgb, vec2, vec3 }
import ./geometry { Disc }
import ./shape { Shape }

// A place on the grid, and the width there of one pixel of the picture, over which edges are
// blended.
pub data Spot { point: Vec2, width: F32 }

// The water on a spot. `wetness` is how strongly it shows, from 0 to 1. The spot is `depth` inside
// the shore of the puddle that makes it deepest, which has this radius.
pub data Flood { wetness: F32, depth: F32, radius: F32 }

const toward_sun = vec3(-0.45, -0.55, 0.7)

// The lengths of leaves, in radii of their patch. Each is up to `leaf_variation` longer.
const lower_leaf_length: F32 = 1.1
const upper_leaf_length: F32 = 0.85
const leaf_variation: F32 = 0.2

// Nothing that's painted for a disc is further than this from its center. The longest leaves stand
// out more than a shape's lumps or the nest's crumbs, and the extra pixel is for blending an edge.
fn paint_radius(area: Disc) -> F32 { F32(area.radius) * (lower_leaf_length + leaf_variation) + 1 }

// Whether what's painted for the disc can show on this spot. Skipping the rest only saves time.
pub fn Spot.is_near(self, area: Disc) -> Bool {
  @offset_from(area).length_squared() <= paint_radius(area).powi(2)
}

// The same, for any spot in a row.
pub fn is_near_row(area: Disc, y: F32) -> Bool { (y - F32(area.y)).abs() <= paint_radius(area) }

// How much of the spot is covered by a shape that it's `depth` inside of.
pub fn Spot.cover(self, depth: F32) -> F32 { saturate(depth / @width + 0.5) }

fn Spot.offset_from(self, area: Disc) -> Vec2 { @point - area.center().point() }

pub fn soil(spot: Spot) -> Rgb {
  mottle = 0.5 * noise(spot.point / 70) + 0.3 * noise(spot.point / 13) + 0.2 * noise(spot.point / 2)
  srgb(0x130c09).mix(srgb(0x281b12), mottle)
}

const shallow_water = srgb(0x27586b)
const deep_water = srgb(0x12304a)
const ripple_crest = srgb(0x4c8ba0)

pub fn water(under: Rgb, spot: Spot, flood: Flood) -> Rgb {
  Flood { wetness, depth, radius } = flood
  deepness = smoothstep(0, radius * 0.6, depth)
  ripple = smoothstep(0.7, 1, (depth * 0.45 + 5 * noise(spot.point / 28)).sin()) * (1 - deepness)
  color = shallow_water.mix(deep_water, deepness).mix(ripple_crest, 0.3 * ripple)
  under.mix(color, wetness)
}

// How a color looks through water, which soaks up its red and adds blue. `wetness` is from 0 to 1.
fn flooded(color: Rgb, wetness: F32) -> Rgb {
  color.mix(color.times(Rgb { r: 0.15, g: 0.38, b: 0.4 }) + srgb(0x164268), wetness)
}

// A crumbly mound with a hole in the middle.
pub fn nest(under: Rgb, spot: Spot, area: Disc, wetness: F32) -> Rgb {
  (offset, radius) = (spot.offset_from(area), F32(area.radius))
  crumbs = noise(spot.point / 1.6)
  out = offset.length() / radius
  outer_slope = smoothstep(0.4, 0.7, out) * 2 - 1
  light = 0.75 + 0.5 * outer_slope * offset.normalize_or_zero().dot(toward_sun.xy())
  earth = srgb(0x9a5f36).mix(srgb(0xd39a5f), crumbs) * light
  color = srgb(0x080403).mix(earth, smoothstep(0.27, 0.45, out))
  under.mix(flooded(color, wetness), spot.cover(radius * (1 + 0.15 * crumbs - out)))
}

// Two rosettes of leaves. `left` is the share of the pieces that remain, from 0 to 1, and the
// leaves are cut back from their tips to match, down to their ribs.
pub fn leaves(under: Rgb, spot: Spot, area: Disc, left: F32, wetness: F32) -> Rgb {
  offset = spot.offset_from(area)
  twist = fract(F32(area.x) * 0.137 + F32(area.y) * 0.291)
  var color = under
  for index in 0..14 {
    is_lower = index < 7
    variation = shading.random(index + 14 * (area.x + area.y))
    turns = (F32(index) + twist + 0.3 * variation + if is_lower { 0.5 } else { 0 }) / 7
    along = direction(tau * turns)
    shortest = if is_lower { lower_leaf_length } else { upper_leaf_length }
    length = F32(area.radius) * (leaf_variation * variation + shortest)
    green = if is_lower { srgb(0x2c7a35) } else { srgb(0x62b33e) }
    place = vec2(offset.dot(along), offset.cross(along)) / length
    color = leaf(color, Spot { point: place, width: spot.width / length }, green, left, wetness)
  }

  color
}

// A leaf that runs from (0, 0) to (1, 0).
fn leaf(under: Rgb, spot: Spot, green: Rgb, left: F32, wetness: F32) -> Rgb {
  (along, across) = (spot.point.x, spot.point.y.abs())
  if not (0 < along < 1) { return under }

  outline = 0.24 * (tau / 2 * along.pow(1.15)).sin() - across
  bites = 0.1 * (spot.point.y * 22).sin().abs()
  blade = spot.cover(min(outline, left * 1.25 - 0.05 - bites - along))
  side_ribs = smoothstep(0.8, 1, ((along - across) * 42).sin())
  shade = (if spot.point.y > 0 { 1.0 } else { 0.68 }) * (0.55 + 0.6 * along + 0.3 * side_ribs)
  rib = spot.cover(0.022 * (1.2 - along) - across)
  under.mix(flooded(green * shade, wetness), blade).mix(flooded(srgb(0xb5d377), wetness), 0.8 * rib)
}

pub fn stone(under: Rgb, spot: Spot, shape: Shape) -> Rgb {
  (offset, depth) = (spot.offset_from(shape.area), shape.depth(spot.point))
  cover = spot.cover(depth)
  if cover == 0 { return under }

  slope = offset / (offset.length() + depth)
  normal = vec3(slope.x, slope.y, saturate(1 - slope.length_squared()).sqrt())
  grain = 0.65 * noise(spot.point / 9) + 0.35 * noise(spot.point / 1.8)
  color = srgb(0x66625e).mix(srgb(0x948d82), grain) * (0.12 + saturate(normal.dot(toward_sun)))
  under.mix(color, cover)
}

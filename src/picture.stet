// Paints a film of trails and the scenery around it as a PPM file.
import shading { Rgb, vec2 }
import ./colony { Colony }
import ./exposure { Film }
import ./geometry { Disc, Extent }
import ./scene { Span }
import ./scenery { Spot }
import ./shape { Shape }
import ./water { Water }

// How many of the picture's pixels go across one of the grid's.
pub type Zoom = Int where 1 <= it <= 100

pub const max_pixels = 200_000_000

// The largest zoom at which a picture of this grid is within `max_pixels`.
pub fn largest_zoom(size: Extent) -> Int {
  claim every zoom: Zoom {
    (zoom <= result) == ((size.width * zoom) * (size.height * zoom) <= 200_000_000)
  }

  (max_pixels / size.pixels()).isqrt()
}

// A patch's leaves, with the share of its pieces that's left, from 0 to 1.
data Foliage { area: Disc, left: F32 }

// All that's painted besides the soil and the trails.
type Setting { water: Water, nest: Disc, patches: List<Foliage>, stones: List<Shape> }

// The picture of these steps, which the colony has just finished, and whose trails are on the film.
pub fn ppm(colony: Colony, steps: Span, film: Film, zoom: Zoom) -> List<u8> {
  (width, height) = (colony.scene.size.width * zoom, colony.scene.size.height * zoom)
  setting = Setting.of(colony, steps)
  var pixels = List.filled(3 * width * height, u8(0))
  pixels.parallel_chunks(3 * width, (start, edit row) => {
    y = on_grid(start / (3 * width), zoom)
    in_row = setting.near_row(y)
    for x in 0..width {
      spot = Spot { point: vec2(on_grid(x, zoom), y), width: 1 / F32(zoom) }
      row[3 * x..3 * x + 3].copy_from(bytes_of(paint(spot, in_row, film)))
    }
  })

  concat(["P6\n{width} {height}\n255\n", pixels])
}

// Where the center of one of the picture's rows or columns falls on the grid.
fn on_grid(index: Int, zoom: Zoom) -> F32 { (F32(index) + 0.5) / F32(zoom) - 0.5 }

fn Setting.of(colony: Colony, steps: Span) -> Setting {
  scene = colony.scene
  Setting {
    water: Water.during(scene.puddles, steps),
    nest: scene.nest,
    patches: List.filled_by(scene.patches.size, index => {
      patch = scene.patches[index]
      left = colony.harvest.at_patch[index]
      Foliage { area: patch.area, left: if left == 0 { 0 } else { F32(left) / F32(patch.pieces) } }
    }),
    stones: scene.stones.map(Shape.of),
  }
}

// Leaves out what can't show in this row, so that each spot has less to look through.
fn Setting.near_row(self, y: F32) -> Setting {
  Setting {
    water: @water.near_row(y),
    nest: @nest,
    patches: @patches.filter(patch => scenery.is_near_row(patch.area, y)),
    stones: @stones.filter(stone => scenery.is_near_row(stone.area, y)),
  }
}

// The water goes under the trails, so that a route from before it rose still shows. The nest and
// the leaves go over the trails, so where they're flooded they take on the water's color instead.
fn paint(spot: Spot, setting: Setting, film: Film) -> Rgb {
  var color = scenery.soil(spot), wetness: F32 = 0
  if setting.water.at(spot) is some(flood) {
    color = scenery.water(color, spot, flood)
    wetness = flood.wetness
  }

  glow = film.glow_at(spot.point)
  color = color * (1 - glow.cover) + glow.light

  if spot.is_near(setting.nest) { color = scenery.nest(color, spot, setting.nest, wetness) }
  for Foliage { area, left } in setting.patches {
    if spot.is_near(area) { color = scenery.leaves(color, spot, area, left, wetness) }
  }

  for stone in setting.stones {
    if spot.is_near(stone.area) { color = scenery.stone(color, spot, stone) }
  }

  color
}

fn bytes_of(color: Rgb) -> [u8; 3] {
  shown = color.to_srgb()
  [byte_of(shown.r), byte_of(shown.g), byte_of(shown.b)]
}

fn byte_of(level: F32) -> u8 { u8((level * 255).round().to_int_clamped(0, 255)) }

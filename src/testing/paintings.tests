// Paints a colony's picture for a test, and reads it back.
import colors { Color }
import ../colony { Colony }
import ../exposure { Exposure, Film }
import ../geometry { Pixel }
import ../ground { saturated }
import ../picture { Zoom }
import ../scene { Span }
import ./ppm_reader { Ppm }

// For placing something at random in a picture of 24 by 18, clear of its top left corner.
pub type Column = Int where 10 <= it < 24
pub type Row = Int where 0 <= it < 18
pub type Radius = Int where 1 <= it <= 7

// The picture of the colony's steps from `start` on. Without a film, it has no trails.
pub fn picture_of(colony: Colony, zoom: Zoom = 1, start: Int = 0, film: Film? = none) -> Ppm {
  steps = Span { start, end: colony.step + 1 }
  Ppm.read(picture.ppm(colony, steps, film else Film.new(colony.scene.size), zoom))
}

// A film that saw the colony's ground once, with these pixels soaked in scent.
pub fn film_of_scent(colony: Colony, pixels: [Pixel], tint: Color) -> Film {
  var ground = copy colony.ground
  for pixel in pixels { ground.lay(pixel, saturated) }
  var exposure = Exposure.new(ground.size), film = Film.new(ground.size)
  exposure.glimpse(ground)
  film.add(exposure, tint)
  film
}

// Whether this dot of a zoomed picture is at the very center of a pixel of the grid.
pub fn is_central(column: Int, row: Int, zoom: Zoom) -> Bool {
  2 * (column % zoom) + 1 == zoom and 2 * (row % zoom) + 1 == zoom
}

// How many of this pixel and the eight around it are blocked.
pub fn blocked_around(colony: Colony, x: Int, y: Int) -> Int {
  rows = colony.ground.blocked[max(y - 1, 0)..].first_items(min(y, 1) + 2)
  rows.sum(row => row[max(x - 1, 0)..].first_items(min(x, 1) + 2).count(is_blocked => is_blocked))
}

// Places on the pixel grid. x runs to the right and y runs down, from 0.
import shading { Vec2, vec2 }

pub type Length = Int where 1 <= it <= 65_535
pub type Coordinate = Int where -65_535 <= it <= 65_535

pub data Pixel { x: Int, y: Int }
pub data Extent { width: Length, height: Length }
pub data Disc { x: Coordinate, y: Coordinate, radius: Length }

// A place in a drawing, in hundredths of a pixel from the picture's top left corner.
pub data Vertex { x: Int, y: Int }

pub const units_per_pixel = 100

pub fn Pixel.middle(self) -> Vertex {
  half = units_per_pixel / 2
  Vertex { x: @x * units_per_pixel + half, y: @y * units_per_pixel + half }
}

pub fn Pixel.point(self) -> Vec2 { vec2(F32(@x), F32(@y)) }

pub fn Extent.pixels(self) -> Int { @width * @height }

pub fn Extent.contains(self, pixel: Pixel) -> Bool {
  0 <= pixel.x < @width and 0 <= pixel.y < @height
}

pub fn Disc.center(self) -> Pixel { Pixel { x: @x, y: @y } }

// Whether the pixel is in the square that extends `reach` to each side of the center.
pub fn Disc.is_near(self, pixel: Pixel, reach: u32) -> Bool {
  @x - reach <= pixel.x <= @x + reach and @y - reach <= pixel.y <= @y + reach
}

// Whether the pixel is in the exact circle. A stone or a puddle covers more, as `Shape` says.
pub fn Disc.contains(self, pixel: Pixel) -> Bool {
  claim result
    == ((pixel.x - @x) * (pixel.x - @x) + (pixel.y - @y) * (pixel.y - @y) <= @radius * @radius)

  if not @is_near(pixel, u32(@radius)) { return false }
  (across, down) = (pixel.x - @x, pixel.y - @y)
  across * across + down * down <= @radius * @radius
}

// A mask has a row for each y, with a flag for each x.
pub type Mask = List<List<Bool>>

pub spec fn fits(mask: Mask, size: Extent) -> Bool {
  mask.size == size.height and every row in mask { row.size == size.width }
}

test "a disc contains the pixels within its radius" {
  disc = Disc { x: 10, y: -2, radius: 5 }
  expect disc.contains(Pixel { x: 13, y: 2 }) and disc.contains(Pixel { x: 5, y: -2 })
  expect not disc.contains(Pixel { x: 14, y: 2 })
  expect not disc.contains(Pixel { x: Int.max_value(), y: Int.min_value() })
}

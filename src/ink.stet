// Which pixels are inked in each tone of a period.
import ./exposure { Exposure }
import ./geometry { Extent, Mask, Pixel, fits }
import ./scene { Strength }

// The pixels that count as reaching one tone.
pub type Ink { pub readonly size: Extent, pub readonly tone: Strength, rows: Mask }
  claim fits(@rows, @size)

pub fn Ink.new(exposure: Exposure, tone: Strength) -> Ink {
  claim result.size == exposure.size and result.tone == tone
  claim every pixel: Pixel { result.covers(pixel) == exposure.reaches(pixel, tone) }

  size = exposure.size
  rows = List.filled_by(size.height, y => {
    List.filled_by(size.width, x => exposure.surplus(Pixel { x, y }, tone) >= 0)
  })

  Ink { size, tone, rows }
}

// There's no ink outside the picture.
pub fn Ink.covers(self, pixel: Pixel) -> Bool { @size.contains(pixel) and @rows[pixel.y][pixel.x] }

pub fn Ink.set(edit self, pixel: Pixel, is_inked: Bool) {
  require @size.contains(pixel)
  claim @size == old @size and @tone == old @tone
  claim every other: Pixel {
    @covers(other) == if other == pixel { is_inked } else { (old self).covers(other) }
  }

  @rows[pixel.y][pixel.x] = is_inked
}

pub fn Ink.count(self) -> Int {
  claim result
    == range_list(0, @size.height)
      .sum(y => range_list(0, @size.width).count(x => @covers(Pixel { x, y })))

  var count = 0
  for y in 0..@size.height {
    for x in 0..@size.width { count += Int(@covers(Pixel { x, y })) }
  }

  count
}

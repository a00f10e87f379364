// Builds a ground for a test from a drawing.
import ../exposure { Exposure }
import ../geometry { Extent, Pixel }
import ../ground { Ground, footprint }

// In the rows, # is blocked, a digit is that many footprints of scent, and the rest is bare.
pub fn sketched_ground(rows: [Str]) -> Ground {
  size = Extent { width: rows[0].size, height: rows.size }
  var sketched = Ground.new(size, rows.map(row => row.bytes.map(mark => mark == '#')))
  for y, row in rows {
    for x, mark in row.bytes {
      if mark.to_digit(10) is some(digit) { sketched.lay(Pixel { x, y }, u32(digit) * footprint) }
    }
  }

  sketched
}

// One glimpse of such a ground.
pub fn sketched_exposure(rows: [Str]) -> Exposure {
  sketched = sketched_ground(rows)
  var exposure = Exposure.new(sketched.size)
  exposure.glimpse(sketched)
  exposure
}

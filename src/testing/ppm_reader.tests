// Reads a PPM file back, so that a test can look at its pixels.
pub data Dot { r: Int, g: Int, b: Int }
pub data Ppm { width: Int, height: Int, dots: List<Dot> }

pub fn Ppm.read(file: [u8]) -> Ppm {
  (size_line, rest) = (file.strip_prefix("P6\n") else panic("it isn't a PPM file")).cut('\n')
  [some(width), some(height)] =
    size_line.split(' ').map(word => word.parse_digits(10)) else panic("it has no size")
  bytes = rest?.strip_prefix("255\n") else panic("its levels don't go up to 255")
  if bytes.size != 3 * width * height { panic("it has the wrong number of pixels") }
  dots = bytes.chunks(3).map(dot => Dot { r: dot[0], g: dot[1], b: dot[2] })
  Ppm { width, height, dots }
}

pub fn Ppm.at(self, x: Int, y: Int) -> Dot { @dots[y * @width + x] }

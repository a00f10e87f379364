// Paints a film of trails as a PPM file.
import arrays
import shading { Rgb, srgb }
import ./exposure { Film }
import ./geometry { Pixel }
import ./scene { Scene }

const soil = srgb(0x1c130e)

pub fn ppm(scene: Scene, film: Film) -> List<u8> {
  (width, height) = (scene.size.width, scene.size.height)
  var pixels = List.filled(3 * width * height, u8(0))
  pixels.parallel_chunks(3 * width, (start, edit row) => {
    y = start / (3 * width)
    for x in 0..width {
      glow = film.glow(Pixel { x, y })
      row[3 * x..3 * x + 3].copy_from(bytes_of(soil * (1 - glow.cover) + glow.light))
    }
  })

  concat(["P6\n{width} {height}\n255\n", pixels])
}

fn bytes_of(color: Rgb) -> [u8; 3] {
  shown = color.to_srgb()
  arrays.map([shown.r, shown.g, shown.b], level => u8((level * 255).round().to_int_clamped(0, 255)))
}

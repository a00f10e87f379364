// The trails as layers of ink in an SVG file.
import markup
import ./contours
import ./exposure { Exposure }
import ./geometry { Extent, Vertex }
import ./picture { Zoom }
import ./scene { Period, Scene, Tones }

// The groups of the periods so far.
pub type Drawing { ink: List<Html> = [] }

pub fn Drawing.new() -> Drawing { Drawing {} }

// A period's `number` counts from 1.
pub fn Drawing.add_ink(edit self, number: Int, period: Period, exposure: Exposure, tones: Tones) {
  var paths = List<Html>()
  for tone in tones {
    outlines = contours.outlines(exposure, tone)
    if outlines.is_empty() { continue }
    shape = outlines.map(outline => "M{points(outline)}Z").join("\n")
    paths.push("""
      <path id="period-{number}-tone-{tone}" fill="{period.tint.text()}" fill-opacity="0.35"
        fill-rule="evenodd" d="{shape}"/>

      """)
  }

  @ink.push("<g id=\"period-{number}\"><title>{period.name}</title>\n{paths}</g>\n")
}

pub fn Drawing.svg(self, scene: Scene, zoom: Zoom) -> Text {
  Extent { width, height } = scene.size
  file: Html = """
    <svg xmlns="http://www.w3.org/2000/svg" viewBox="0 0 {width} {height}"
      width="{width * zoom}" height="{height * zoom}">
    {@ink}</svg>

    """
  file.xml()
}

fn points(vertices: [Vertex]) -> Text {
  vertices.map(vertex => "{in_pixels(vertex.x)},{in_pixels(vertex.y)}").join(" ")
}

type Hundredths = Decimal(2)

fn in_pixels(units: Int) -> Text { Hundredths.units(units).text().without_trailing_zeros() }

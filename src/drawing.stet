// The trails as layers of ink in an SVG file, with hidden guides above them.
import colors { Color }
import markup
import ./contours
import ./exposure { Exposure }
import ./findings { Finding }
import ./geometry { Disc, Extent, Pixel, Vertex }
import ./ink { Ink }
import ./picture { Zoom }
import ./scene { Period, Scene }
import ./schedule
import ./shape_outline { lumpy_outline }

// This shows on a light page and on a dark one.
const guide_gray = colors.rgb(0x80, 0x80, 0x80)

// The groups of the periods so far.
pub type Drawing { ink: List<Html> = [], period_guides: List<Html> = [] }

pub fn Drawing.new() -> Drawing { Drawing {} }

// A period's `number` counts from 1.
pub fn Drawing.add_ink(edit self, number: Int, period: Period, exposure: Exposure, inks: [Ink]) {
  var paths = List<Html>()
  for ink in inks {
    outlines = contours.outlines(ink, exposure)
    if outlines.is_empty() { continue }
    shape = outlines.map(outline => "M{points(outline)}Z").join("\n")
    paths.push("""
      <path id="period-{number}-tone-{ink.tone}" fill="{period.tint.text()}" fill-opacity="0.35"
        fill-rule="evenodd" d="{shape}"/>

      """)
  }

  @ink.push("<g id=\"period-{number}\"><title>{period.name}</title>\n{paths}</g>\n")
}

pub fn Drawing.add_guides(
  edit self,
  number: Int,
  period: Period,
  scene: Scene,
  findings: [Finding],
) {
  var shapes = scene.puddles
    .filter(puddle => schedule.stands_during(puddle, period.steps))
    .map(puddle => obstacle(puddle.area))
  for patch, finding in findings {
    if finding.chain is some(chain) { shapes.push(chain_line(chain, scene.patches[patch].name)) }
  }

  @period_guides.push(guide_group("period-{number}-guides", darkened(period.tint), shapes))
}

pub fn Drawing.svg(self, scene: Scene, zoom: Zoom) -> Text {
  Extent { width, height } = scene.size
  file: Html = """
    <svg xmlns="http://www.w3.org/2000/svg" viewBox="0 0 {width} {height}"
      width="{width * zoom}" height="{height * zoom}">
    {@ink}{scene_guides(scene)}{@period_guides}</svg>

    """
  file.xml()
}

fn scene_guides(scene: Scene) -> Html {
  patches = scene.patches.map(patch => circle(patch.area, "<title>{patch.name}</title>"))
  guide_group("guides", guide_gray, [circle(scene.nest, "")] + patches + scene.stones.map(obstacle))
}

// A guide in its period's own color would be lost on that period's ink.
fn darkened(tint: Color) -> Color {
  colors.rgb(tint.red() / 2, tint.green() / 2, tint.blue() / 2)
}

fn guide_group(id: Str, color: Color, shapes: [Html]) -> Html {
  """
    <g id="{id}" display="none" fill="none" stroke="{color.text()}" stroke-width="0.5"
      stroke-linecap="round" stroke-linejoin="round">
    {shapes}</g>

    """
}

fn circle(area: Disc, title: Html) -> Html {
  Vertex { x, y } = area.center().middle()
  "<circle cx=\"{in_pixels(x)}\" cy=\"{in_pixels(y)}\" r=\"{area.radius}\">{title}</circle>\n"
}

fn obstacle(area: Disc) -> Html { "<polygon points=\"{points(lumpy_outline(area))}\"/>\n" }

fn chain_line(chain: [Pixel], name: Str) -> Html {
  var middles = chain.map(pixel => pixel.middle())

  // A line with one point isn't drawn, but one that ends where it begins is drawn as a dot.
  if middles.size == 1 { middles.push(middles[0]) }
  "<polyline points=\"{points(middles)}\"><title>{name}</title></polyline>\n"
}

fn points(vertices: [Vertex]) -> Text {
  vertices.map(vertex => "{in_pixels(vertex.x)},{in_pixels(vertex.y)}").join(" ")
}

type Hundredths = Decimal(2)

fn in_pixels(units: Int) -> Text { Hundredths.units(units).text().without_trailing_zeros() }

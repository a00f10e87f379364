import ./scene_file
import ./testing/polygons { center_of, point_of, winding }
import ./testing/sketches { sketched_exposure }
import ./testing/svg_reader { Element }

test in_pixels {
  0         => "0"
  5         => "0.05"
  -5        => "-0.05"
  1050      => "10.5"
  6_550_000 => "65500"
}

// A drawing of a scene that's 4 by 1, with a row of scent for each period.
fn inked(lines: Str, rows: [Str], zoom: Zoom = 1) -> Element {
  scene = scene_file.parse("size 4 1\nnest 0 0 1\n{lines}")
  var drawing = Drawing.new()
  for index, period in scene.periods {
    exposure = sketched_exposure([rows[index]])
    drawing.add_ink(index + 1, period, exposure, scene.tones.map(tone => Ink.new(exposure, tone)))
  }

  Element.read(drawing.svg(scene, zoom))
}

test "each period has a titled group, with a path for each tone that's reached, lowest first" {
  svg = inked("period dry 1\nperiod wet 1\nperiod after 1", ["0139", "0000", "2200"])
  expect svg.ids() == ["period-1", "period-2", "period-3", "guides"]
  expect svg.children.filter_map(group => group.title()) == ["dry", "wet", "after"]
  expect svg.child("period-1").ids() == ["period-1-tone-1", "period-1-tone-3", "period-1-tone-9"]
  expect svg.child("period-2").ids().is_empty()
  expect svg.child("period-3").ids() == ["period-3-tone-1"]
}

test "a tone's path has its own pixels, and its period's color" {
  svg = inked("tones 2 6\nperiod dry 1\nperiod wet 1 #102030", ["9000", "1256"])
  (id, expected) = each(("period-2-tone-2", [0, 1, 1, 1]), ("period-2-tone-6", [0, 0, 0, 1]))
  path = svg.child("period-2").child(id)
  expect (path.name, path.get("fill"), path.get("fill-opacity")) == ("path", "#102030", "0.35")
  expect [0, 1, 2, 3].map(x => winding(path.outlines(), center_of(x, 0))) == expected
}

test "a zoom multiplies only the width and the height" {
  (small, large) = (inked("period dry 1", ["0139"]), inked("period dry 1", ["0139"], 3))
  expect (small.get("width"), small.get("height"), small.get("viewBox")) == ("4", "1", "0 0 4 1")
  expect (large.get("width"), large.get("height"), large.get("viewBox")) == ("12", "3", "0 0 4 1")
  expect large.children == small.children
}

test "no name breaks the file" {
  (name, title) = each(
    ("]]>--día", "]]&gt;--día"),
    ("</title>&amp;", "&lt;/title&gt;&amp;amp;"),
    ("a\u{fffe}\u{ffff}", "a\u{fffd}\u{fffd}"),
  )
  svg = inked("period {name} 1\npatch {name} 3 0 1 5", ["0000"])
  expect svg.child("period-1").title() == title and svg.child("guides").children[1].title() == title
}

test "the guides have the nest, each patch by its name, and each stone" {
  lines = "patch oak 3 0 2 5\npatch elm 2 0 7 0\nstone -9 4 3\npuddle 1 0 1 from 0\nperiod dry 1"
  [nest, oak, elm, stone] =
    inked(lines, ["0000"]).child("guides").children else panic("there are four")
  circles = [nest, oak, elm]
  expect circles.map(shape => "{shape.name} {shape.get("cx")} {shape.get("cy")} {shape.get("r")}")
    == ["circle 0.5 0.5 1", "circle 3.5 0.5 2", "circle 2.5 0.5 7"]
  expect nest.title() is none and oak.title() == "oak" and elm.title() == "elm"
  expect stone.name == "polygon"
  expect stone.points() == lumpy_outline(Disc { x: -9, y: 4, radius: 3 }).map(point_of)
}

test "guides are hidden and unfilled, and the ink is shown" {
  for group in inked("period dry 1", ["0139"]).children {
    if group.get("id").ends_with("guides") {
      expect group.get("display") == "none" and group.get("fill") == "none"
    } else {
      expect group.attributes.keys() == ["id"]
    }
  }
}

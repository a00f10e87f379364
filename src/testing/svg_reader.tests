// Reads an SVG file back, so that a test can look at its shapes. It panics at broken markup.
import vectors { vec2 }
import ./polygons { Point }

// `text` is as it's written in the file, with its escapes.
pub data Element { name: Text, attributes: Map<Text, Text>, text: Text, children: List<Element> }

pub fn Element.read(file: Str) -> Element {
  var open: List<Element> = [opened_by("document", "")]
  for piece in file.split('<').list()[1..] {
    [tag, text] = piece.split('>').list() else panic("a tag doesn't end just once")
    if not tag.starts_with("/") { open.push(opened_by(tag, text)) }
    if tag.starts_with("/") or tag.ends_with("/") {
      closed = open.pop() else panic("no element is open")
      if tag.starts_with("/") and tag != "/{closed.name}" { panic("the tags don't match") }
      open[open.size - 1].children.push(closed)
    }
  }

  [document] = open else panic("an element isn't closed")
  [root] = document.children else panic("there isn't just one root")
  root
}

fn opened_by(tag: Str, text: Str) -> Element {
  (name, rest) = tag.cut(' ')
  parts = (rest else "").split('"').list()
  var attributes = Map<Text, Text>()
  for index in 1..parts.size by 2 {
    attributes[parts[index - 1].trim().trim_suffix("=")] = parts[index]
  }

  Element { name, attributes, text, children: [] }
}

pub fn Element.get(self, attribute: Str) -> Str {
  @attributes.get(attribute) else panic("{@name} has no {attribute}")
}

pub fn Element.ids(self) -> List<Text> {
  @children.filter(child => child.name != "title").map(child => copy child.get("id"))
}

pub fn Element.child(self, id: Str) -> Element {
  @children.first_where(child => child.attributes.get("id") == id) else panic("there's no {id}")
}

pub fn Element.title(self) -> Text? { @children.first_where(child => child.name == "title")?.text }

// A path's closed outlines.
pub fn Element.outlines(self) -> List<List<Point>> {
  @get("d").lines().map(line => {
    points_in(line.strip_prefix("M")?.strip_suffix("Z") else panic("an outline isn't closed"))
  })
}

// The outlines of a period's ink in one tone. There are none if the file has no such path.
pub fn Element.ink(self, number: Int, tone: Int) -> List<List<Point>> {
  (group, id) = (@child("period-{number}"), "period-{number}-tone-{tone}")
  if group.ids().has(id) { group.child(id).outlines() } else { [] }
}

pub fn Element.points(self) -> List<Point> { points_in(@get("points")) }

fn points_in(list: Str) -> List<Point> {
  list.words().map(word => {
    [some(x), some(y)] = word.split(',').map(part => part.to_float()) else panic("it's no point")
    vec2(x, y)
  })
}

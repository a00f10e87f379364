// Reads a scene from its text, which has a line for each thing. README.md gives the format.
import colors { Color }
import ./geometry { Coordinate, Disc, Extent, Length }
import ./obstacles { is_off_stones }
import ./scene {
  Count, CrumbLimit, Patch, Period, Positive, Puddle, Scene, Span, Strength, Tones, max_tones,
}
import ./shape { Shape }

// `line` is none if the mistake is in the scene as a whole.
pub data Mistake { line: Int? = none, message: Text }

const default_size = Extent { width: 900, height: 600 }
const default_seed = 1
const default_ants = 8000
const default_strong = 5
const default_tones: Tones = [1, 3, 9, 27]
const default_despeckle = 0

const max_grid_pixels = 25_000_000
const max_ants = 1_000_000

// Periods that name no color take these in turn. Each differs strongly from the one before it.
const palette: List<Color> = [
  colors.rgb(0xff, 0xa6, 0x2b),
  colors.rgb(0x2e, 0xc4, 0xf0),
  colors.rgb(0xff, 0x4f, 0x9a),
  colors.rgb(0xb4, 0xf0, 0x4a),
  colors.rgb(0x9b, 0x7b, 0xff),
  colors.rgb(0xff, 0x50, 0x38),
]

table Keyword | operands: Str {
  size        | "WIDTH HEIGHT"
  seed        | "NUMBER"
  ants        | "COUNT"
  strong      | "FOOTPRINTS"
  tones       | "FOOTPRINTS..."
  despeckle   | "PIXELS"
  nest        | "X Y RADIUS"
  patch       | "NAME X Y RADIUS PIECES"
  stone       | "X Y RADIUS"
  puddle      | "X Y RADIUS from STEP [to STEP]"
  period      | "NAME STEPS [COLOR]"
}

type GridSize = Extent where it.pixels() <= max_grid_pixels
type AntCount = Int where 0 <= it <= max_ants

// The lines that have been read so far.
type Draft {
  size: GridSize? = none,
  seed: Count? = none,
  ants: AntCount? = none,
  strong: Strength? = none,
  tones: Tones? = none,
  despeckle: CrumbLimit? = none,
  nest: Disc? = none,
  patches: List<Patch> = [],
  stones: List<Disc> = [],
  puddles: List<Puddle> = [],
  periods: List<Period> = [],
}

pub fn parse(text: Str) -> Scene {
  claim if succeeds { is_off_stones(result, result.nest.center()) }
  claim if succeeds {
    result.size.pixels() <= max_grid_pixels and result.ants <= max_ants
  }

  var draft = Draft {}
  for index, line in text.trim_prefix("\u{feff}").lines() {
    (content, _) = line.cut_text("//")
    words = content.words().list()
    first = words.first() else continue
    draft.add(first, words[1..]) catch mistake { fail Mistake { ..mistake, line: index + 1 } }
  }

  draft.finish()
}

fn Draft.add(edit self, first: Str, operands: [Str]) {
  keyword = Keyword.from_name(first) else {
    known = Keyword.all.map(each => each.name).join(", ")
    fail Mistake { message: "'{first}' isn't one of {known}" }
  }

  match (keyword, operands) {
    (:size, [width, height]) => set_once(edit @size, keyword, grid_size(width, height))
    (:seed, [seed]) => set_once(edit @seed, keyword, count(seed))
    (:ants, [ants]) => set_once(edit @ants, keyword, ant_count(ants))
    (:strong, [footprints]) => set_once(edit @strong, keyword, strength(footprints))
    (:tones, [_, ..]) => set_once(edit @tones, keyword, rising_tones(operands))
    (:despeckle, [pixels]) => set_once(edit @despeckle, keyword, crumb_limit(pixels))
    (:nest, [x, y, radius]) => set_once(edit @nest, keyword, disc(x, y, radius))
    (:patch, [name, x, y, radius, pieces]) => @add_patch(name, disc(x, y, radius), count(pieces))
    (:stone, [x, y, radius]) => @stones.push(disc(x, y, radius))
    (:puddle, [x, y, radius, "from", appears]) =>
      @add_puddle(disc(x, y, radius), count(appears), none)
    (:puddle, [x, y, radius, "from", appears, "to", dries]) =>
      @add_puddle(disc(x, y, radius), count(appears), count(dries))
    (:period, [name, steps]) =>
      @add_period(name, positive(steps), palette[@periods.size % palette.size])
    (:period, [name, steps, tint]) => @add_period(name, positive(steps), color(tint))
    else => fail Mistake { message: "expected '{keyword.name} {keyword.operands}'" }
  }
}

fn set_once<T>(edit setting: T?, keyword: Keyword, take value: T) {
  if setting is not none {
    fail Mistake { message: "there's already a '{keyword.name}' line" }
  }

  setting = value
}

fn Draft.add_patch(edit self, name: Str, area: Disc, pieces: Count) {
  if @patches.any(patch => patch.name == name) {
    fail Mistake { message: "there's already a patch named '{name}'" }
  }

  @patches.push(Patch { name: printable(name), area, pieces })
}

fn Draft.add_puddle(edit self, area: Disc, appears: Count, dries: Count?) {
  if dries is some(step) and step <= appears {
    fail Mistake { message: "a puddle has to dry after it appears" }
  }

  @puddles.push(Puddle { area, appears, dries })
}

fn Draft.add_period(edit self, name: Str, step_count: Positive, tint: Color) {
  start = @periods.last()?.steps.end else 0
  steps = Span { start, end: start + step_count }
  @periods.push(Period { name: printable(name), steps, tint })
}

fn Draft.finish(self) -> Scene {
  size = @size else default_size
  nest = @nest else fail Mistake { message: "there's no 'nest' line" }
  if @periods.is_empty() { fail Mistake { message: "there's no 'period' line" } }
  if not size.contains(nest.center()) {
    fail Mistake { message: "the nest's center is outside the picture" }
  }

  if @stones.any(stone => Shape.of(stone).covers(nest.center())) {
    fail Mistake { message: "a stone covers the nest's center, where the ants come out" }
  }

  if @patches.first_where(patch => not size.contains(patch.area.center())) is some(patch) {
    fail Mistake { message: "the center of patch '{patch.name}' is outside the picture" }
  }

  Scene {
    size,
    seed: @seed else default_seed,
    ants: @ants else default_ants,
    strong: @strong else default_strong,
    tones: @tones else default_tones,
    despeckle: @despeckle else default_despeckle,
    nest,
    patches: @patches,
    stones: @stones,
    puddles: @puddles,
    periods: @periods,
  }
}

fn grid_size(width: Str, height: Str) -> GridSize {
  size = Extent { width: length(width), height: length(height) }
  if size.pixels() <= max_grid_pixels { return size }
  fail Mistake {
    message: "this size has {size.pixels()} pixels, and the limit is {max_grid_pixels}",
  }
}

fn ant_count(word: Str) -> AntCount {
  number(word, 0, max_ants) catch mistake {
    fail Mistake { message: "{mistake.message}, which is the limit on ants" }
  }
}

fn rising_tones(words: [Str]) -> Tones {
  Tones.of(words.map(word => strength(word))) else fail Mistake {
    message: "expected at most {max_tones} tones, each higher than the one before",
  }
}

fn disc(x: Str, y: Str, radius: Str) -> Disc {
  Disc { x: coordinate(x), y: coordinate(y), radius: length(radius) }
}

fn coordinate(word: Str) -> Coordinate { number(word, -65_535, 65_535) }
fn length(word: Str) -> Length { number(word, 1, 65_535) }
fn strength(word: Str) -> Strength { number(word, 1, 500) }
fn crumb_limit(word: Str) -> CrumbLimit { number(word, 0, 1000) }
fn count(word: Str) -> Count { number(word, 0, 4_294_967_295) }
fn positive(word: Str) -> Positive { number(word, 1, 4_294_967_295) }

fn number(word: Str, low: Int, high: Int) -> Int {
  if word.to_int() is some(value) and low <= value <= high { return value }
  fail Mistake { message: "'{word}' isn't a whole number from {low} to {high}" }
}

fn color(word: Str) -> Color {
  if colors.parse(word) is some(parsed) and parsed.alpha() == 255 { return parsed }
  fail Mistake { message: "'{word}' isn't a solid color, such as #ffa62b or gold" }
}

// Names are printed in the report.
fn printable(name: Str) -> Str {
  if name.char_list().any(char => char.is_unsafe_to_print()) {
    fail Mistake { message: "a name can't have a control character" }
  }

  name
}

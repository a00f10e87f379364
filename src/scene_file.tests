const smallest = "nest 5 5 2\nperiod dry 10\n"

const everything = """
  // A comment, and then a blank line.

  size 200 100
  seed 9
  ants 50
  strong 3
  tones 2 6 18
  despeckle 12
  nest 20 50 6  // on the left
  patch oak 180 50 8 300
  stone -4 40 12
  puddle 100 50 20 from 5 to 15
  puddle 150 10 9 from 12
  period dry 10 gold
  period wet 20
  """

fn mistake_in(text: Str) -> Mistake? {
  _ = parse(text) catch mistake { return mistake }
  none
}

test "reads every kind of line" {
  expect parse(everything) == Scene {
    size: Extent { width: 200, height: 100 },
    seed: 9,
    ants: 50,
    strong: 3,
    tones: [2, 6, 18],
    despeckle: 12,
    nest: Disc { x: 20, y: 50, radius: 6 },
    patches: [Patch { name: "oak", area: Disc { x: 180, y: 50, radius: 8 }, pieces: 300 }],
    stones: [Disc { x: -4, y: 40, radius: 12 }],
    puddles: [
      Puddle { area: Disc { x: 100, y: 50, radius: 20 }, appears: 5, dries: 15 },
      Puddle { area: Disc { x: 150, y: 10, radius: 9 }, appears: 12, dries: none },
    ],
    periods: [
      Period { name: "dry", steps: Span { start: 0, end: 10 }, tint: colors.rgb(0xff, 0xd7, 0) },
      Period {
        name: "wet",
        steps: Span { start: 10, end: 30 },
        tint: colors.rgb(0x2e, 0xc4, 0xf0),
      },
    ],
  }
}

test "a nest and a period are enough" {
  parsed = parse(smallest)
  expect (parsed.size, parsed.seed, parsed.ants) == (Extent { width: 900, height: 600 }, 1, 8000)
  expect parsed.strong == 5 and parsed.tones == [1, 3, 9, 27] and parsed.despeckle == 0
}

test "periods that name no color take six different ones in turn" {
  tints = parse(smallest + "period more 1\n".repeat(11)).periods.map(period => period.tint.rgba)
  expect Set.of(tints).size == 6 and tints[6..] == tints[..6]
}

test "reads a file from a Windows editor" {
  expect parse("\u{feff}" + everything.replace("\n", "\r\n")) == parse(everything)
}

test "a mistake in a line is reported with its number" {
  (line, message) = each(
    ("stone 1 2", "expected 'stone X Y RADIUS'"),
    ("puddle 1 2 3 at 4", "expected 'puddle X Y RADIUS from STEP [to STEP]'"),
    ("stone 1 2 0", "'0' isn't a whole number from 1 to 65535"),
    ("stone 1.5 2 3", "'1.5' isn't a whole number from -65535 to 65535"),
    ("ants -1", "'-1' isn't a whole number from 0 to 1000000, which is the limit on ants"),
    (
      "ants 1000001",
      "'1000001' isn't a whole number from 0 to 1000000, which is the limit on ants",
    ),
    ("seed -1", "'-1' isn't a whole number from 0 to 4294967295"),
    ("size 5000 5001", "this size has 25005000 pixels, and the limit is 25000000"),
    ("period wet 0", "'0' isn't a whole number from 1 to 4294967295"),
    ("period wet 5 #12345600", "'#12345600' isn't a solid color, such as #ffa62b or gold"),
    ("period w\u{1b}t 5", "a name can't have a control character"),
    ("puddle 1 2 3 from 4 to 4", "a puddle has to dry after it appears"),
    (
      "rock 1 2 3",
      "'rock' isn't one of size, seed, ants, strong, tones, despeckle, nest, patch, stone, "
        + "puddle, period",
    ),
    ("nest 1 2 3", "there's already a 'nest' line"),
    ("tones", "expected 'tones FOOTPRINTS...'"),
    ("tones 0 1", "'0' isn't a whole number from 1 to 500"),
    ("tones 1 501", "'501' isn't a whole number from 1 to 500"),
    ("tones 1 2.5", "'2.5' isn't a whole number from 1 to 500"),
    ("tones 3 9 9", "expected at most 8 tones, each higher than the one before"),
    ("tones 9 3", "expected at most 8 tones, each higher than the one before"),
    ("tones 1 2 3 4 5 6 7 8 9", "expected at most 8 tones, each higher than the one before"),
    ("despeckle", "expected 'despeckle PIXELS'"),
    ("despeckle 4 12", "expected 'despeckle PIXELS'"),
    ("despeckle -1", "'-1' isn't a whole number from 0 to 1000"),
    ("despeckle 1001", "'1001' isn't a whole number from 0 to 1000"),
    ("despeckle 2.5", "'2.5' isn't a whole number from 0 to 1000"),
  )
  expect mistake_in(smallest + line) == Mistake { line: 3, message }
}

test "a mistake in the whole scene has no line" {
  (text, message) = each(
    ("", "there's no 'nest' line"),
    ("nest 5 5 2", "there's no 'period' line"),
    (smallest + "size 5 9", "the nest's center is outside the picture"),
    (smallest + "stone 6 6 3", "a stone covers the nest's center, where the ants come out"),
    (smallest + "patch oak 900 5 3 1", "the center of patch 'oak' is outside the picture"),
  )
  expect mistake_in(text) == Mistake { line: none, message }
}

test "a scene may give one to eight tones, but only once" {
  expect parse(smallest + "tones 500").tones == [500]
  expect parse(smallest + "tones 1 2 3 4 5 6 7 500").tones == [1, 2, 3, 4, 5, 6, 7, 500]
  expect mistake_in(smallest + "tones 1\ntones 2")
    == Mistake { line: 4, message: "there's already a 'tones' line" }
}

test "a scene may despeckle 0 to 1000 pixels, but only once" {
  limit = each(0, 1000)
  expect parse(smallest + "despeckle {limit}").despeckle == limit
  expect mistake_in(smallest + "despeckle {limit}\n".repeat(2))
    == Mistake { line: 4, message: "there's already a 'despeckle' line" }
}

test "two patches can't share a name" {
  expect parse(smallest + "patch oak 1 1 1 1\npatch oak 9 9 1 1") fails Mistake {
    line: 4,
    message: "there's already a patch named 'oak'",
  }
}

test "a damaged scene is read or refused, and never panics" (position: u16, new_byte: u8?) {
  var damaged = copy everything.bytes
  index = Int(position) % damaged.size
  if new_byte is some(byte) { damaged[index] = byte } else { damaged.truncate(index) }
  _ = parse(damaged.utf8_lossy()) catch mistake {
    expect not mistake.message.is_empty()
    return
  }
}

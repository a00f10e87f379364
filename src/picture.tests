import ./scene_file

const still_life = """
  size 80 20
  ants 0
  nest 10 10 6
  patch oak 30 10 8 5
  stone 50 10 6
  puddle 70 10 6 from 2 to 4
  period all 6
  """

// The red, green and blue of a pixel in the middle row, in a picture of the steps `start..end`.
fn color_at(x: Int, start: Int, end: Int, text: Str = still_life) -> (Int, Int, Int) {
  var colony = Colony.new(scene_file.parse(text))
  for _ in 0..end { colony.advance() }
  file = ppm(colony, end - start, Film.new(colony.scene.size), zoom: 1)
  pixels = file.strip_prefix("P6\n80 20\n255\n") else panic("the header is wrong")
  at = 3 * (10 * 80 + x)
  (pixels[at], pixels[at + 1], pixels[at + 2])
}

test "the nest is brown, leaves are green and a stone is gray" {
  nest = color_at(6, 0, 1)
  expect nest.0 > 120 and nest.0 > nest.1 > nest.2
  leaf = color_at(34, 0, 1)
  expect leaf.1 > 90 and leaf.1 > leaf.0 and leaf.1 > leaf.2
  stone = color_at(50, 0, 1)
  expect stone.2 > 80 and stone.0 - stone.2 < 20
}

test "a puddle only shows in pictures of when it stood, and is fainter if it came and went" {
  dry = color_at(70, 0, 2)
  expect color_at(70, 4, 6) == dry
  expect dry.2 < color_at(70, 0, 6).2 < color_at(70, 2, 4).2
}

test "a bare patch has lost its green" {
  bare = still_life.replace("8 5", "8 0")
  green = [25, 26, 34, 35].map(x => color_at(x, 0, 1).1 - color_at(x, 0, 1, bare).1)
  expect green.sum() > 100
}

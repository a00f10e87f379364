// These tests run the real main on a simulated machine.
import server/scenarios { CommandResult, read_file_bytes, run_command }
import ./blockage { Blockage }
import ./colony { Colony }
import ./exposure { Exposure, Film }
import ./findings { survey }
import ./ground { Ground, footprint }
import ./guides
import ./report
import ./scene { Span }
import ./testing/plain_crumbs { Flags }
import ./testing/polygons { center_of, point_of, winding }
import ./testing/ppm_reader { Dot, Ppm }
import ./testing/svg_reader { Element }

// Runs a test's commands on a machine where the file "scene" has this text.
fn with_scene(text: Str, commands: fn()) {
  scenarios.run(main, autostart: false, files: [("scene", text)], commands)
}

test "a mistake in the scene exits with 1, and says where it is" with scenarios {
  with_scene("nest 5 5 2\nstone 1", () => {
    expect run_command("scene out")
      == CommandResult { exit_code: 1, stderr: "trails: scene:2: expected 'stone X Y RADIUS'\n" }
  })
}

test "a mistake in the whole scene names no line" with scenarios {
  with_scene("nest 5 5 2", () => {
    expect run_command("scene out")
      == CommandResult { exit_code: 1, stderr: "trails: scene: there's no 'period' line\n" }
  })
}

test "a covered nest, a repeated name and a puddle that never stands are mistakes" with scenarios {
  (lines, message) = each(
    ("stone 12 10 3", "scene: a stone covers the nest's center, where the ants come out"),
    ("patch oak 50 50 5 9\npatch oak 80 50 5 9", "scene:3: there's already a patch named 'oak'"),
    ("puddle 50 50 5 from 7 to 7", "scene:2: a puddle has to dry after it appears"),
  )
  with_scene("nest 10 10 4\n{lines}\nperiod day 10", () => {
    expect run_command("scene out") == CommandResult { exit_code: 1, stderr: "trails: {message}\n" }
  })
}

test "a scene that can't be read exits with 2" with scenarios {
  with_scene("", () => {
    expect run_command("x out")
      == CommandResult { exit_code: 2, stderr: "trails: \"x\": no such file or folder\n" }
  })
}

const quiet_scene = "size 8 6\nants 0\nnest 1 1 1\npatch oak 6 4 1 7\nperiod dry 3\nperiod wet 2"

test "prints a report on each period" with scenarios {
  with_scene(quiet_scene, () => {
    expect run_command("scene out") == CommandResult {
      stdout: """
        Period 1, dry (steps 0 to 2, #ffa62b)
          oak: not linked. Pieces: 7 at the patch, 0 carried, 0 in the nest.
        Period 2, wet (steps 3 to 4, #2ec4f0)
          oak: not linked. Pieces: 7 at the patch, 0 carried, 0 in the nest.

        """,
    }
  })
}

test "the ants strip a far patch as well as two beside the nest" with scenarios {
  text = """
    size 120 80
    ants 60
    strong 500
    nest 60 50 4
    patch west 40 50 6 90
    patch east 80 50 6 70
    patch far 60 8 6 30
    period day 8000
    """
  with_scene(text, () => {
    expect run_command("scene out") == CommandResult {
      stdout: """
        Period 1, day (steps 0 to 7999, #ffa62b)
          west: not linked. Pieces: 0 at the patch, 0 carried, 90 in the nest.
          east: not linked. Pieces: 0 at the patch, 0 carried, 70 in the nest.
          far: not linked. Pieces: 0 at the patch, 0 carried, 30 in the nest.

        """,
    }
  })
}

test "saves a picture of each period, and one of them all" with scenarios {
  with_scene(quiet_scene, () => {
    expect run_command("scene book/page").exit_code == 0
    for name in ["period-1", "period-2", "all"] {
      image = saved(name, folder: "book/page")
      expect (image.width, image.height) == (8, 6)
    }
  })
}

test "a folder that can't be made exits with 3, before any work is done" with scenarios {
  with_scene(quiet_scene, () => {
    expect run_command("scene scene/out")
      == CommandResult { exit_code: 3, stderr: "trails: \"scene/out\": it isn't a folder\n" }
  })
}

test "a picture that can't be saved exits with 3" with scenarios {
  with_scene(quiet_scene, () => {
    name = each("period-1", "period-2", "all")
    scenarios.write_file("out/{name}.ppm/in-the-way", "")
    outcome = run_command("scene out")
    expect outcome.exit_code == 3 and outcome.stderr.contains("{name}.ppm")
  })
}

test "a run replaces its own pictures, and leaves an earlier run's others" with scenarios {
  with_scene(quiet_scene, () => {
    for name in ["period-1", "period-3", "all"] {
      scenarios.write_file("out/{name}.ppm", "earlier")
    }

    expect run_command("scene out").exit_code == 0
    expect saved("period-1").width == 8 and saved("all").width == 8
    expect scenarios.read_file("out/period-3.ppm") == "earlier"
  })
}

test "--zoom enlarges the pictures, and leaves the report alone" with scenarios {
  with_scene(quiet_scene, () => {
    expect run_command("scene big --zoom 3") == run_command("scene small")
    image = saved("all", folder: "big")
    expect (image.width, image.height) == (24, 18)
    expect run_command("scene big --zoom 0").exit_code == 2
  })
}

// Its folder can't be made, so a job that isn't refused exits with 3 before it takes any memory.
fn try_job(zoom: Int) -> CommandResult { run_command("scene scene/out --zoom {zoom}") }

test "a job that's too large is refused, and the limit is named" with scenarios {
  (lines, zoom, exit_code, words) = each(
    ("size 20 20\nants 1000001", 1, 1, ["scene:2:", "1000000"]),
    ("size 5001 5000\nants 0", 100, 1, ["scene:1:", "25000000"]),
    ("", 20, 2, ["200000000", "19"]),
    ("", 100, 2, ["200000000", "19"]),
  )
  with_scene("{lines}\nnest 10 10 4\nperiod day 2400", () => {
    outcome = try_job(zoom)
    expect outcome.exit_code == exit_code and outcome.stdout == ""
    expect words.all(word => outcome.stderr.contains(word))
  })
}

test "a job that's exactly at a limit isn't refused" with scenarios {
  (lines, zoom) = each(("ants 1000000", 1), ("size 5000 5000", 2), ("size 2000 1000", 10), ("", 19))
  with_scene("{lines}\nnest 10 10 4\nperiod day 1", () => { expect try_job(zoom).exit_code == 3 })
}

test "a mistake in the scene is reported before a picture that's too large" with scenarios {
  with_scene("nest 5 5 2", () => {
    expect try_job(100)
      == CommandResult { exit_code: 1, stderr: "trails: scene: there's no 'period' line\n" }
  })
}

// How many pixels in these columns of a picture that's 80 by 20 are plainly red, and plainly blue.
fn red_and_blue(name: Str, left: Int, right: Int) -> (Int, Int) {
  image = saved(name)
  expect (image.width, image.height) == (80, 20)
  var red = 0, blue = 0
  for y in 0..image.height {
    for x in left..right {
      Dot { r, g, b } = image.at(x, y)
      red += Int(r > 120 and g < 40 and b < 80)
      blue += Int(b > 120 and g < 40 and r < 80)
    }
  }

  (red, blue)
}

// The ants can only go left at first, and only right later. Each puddle covers the full height of
// the eight columns around its center.
const two_routes = """
  size 80 20
  ants 200
  nest 40 10 2
  patch west 5 10 2 9000
  patch east 75 10 2 9000
  puddle 62 10 11 from 0 to 600
  puddle 18 10 11 from 600
  period old 600 red
  period new 600 blue
  """

test "an old route and a new one have their own periods' colors" with scenarios {
  with_scene(two_routes, () => {
    expect run_command("scene out").exit_code == 0
    expect red_and_blue("period-1", 14, 22) is (8..=160, 0)
      and red_and_blue("period-1", 58, 66) == (0, 0)
    expect red_and_blue("period-2", 14, 22) == (0, 0)
      and red_and_blue("period-2", 58, 66) is (0, 8..=160)
    expect red_and_blue("all", 14, 22) is (8..=160, 0)
      and red_and_blue("all", 58, 66) is (0, 8..=160)
  })
}

fn saved(name: Str, folder: Str = "out") -> Ppm {
  Ppm.read(read_file_bytes("{folder}/{name}.ppm") else panic("{name} wasn't saved"))
}

test "a route shows in its period's picture even if it's gone by the end" with scenarios {
  one_period = two_routes.replace("old 600 red\nperiod new 600 blue", "both 1200 red")
  with_scene(one_period, () => {
    expect run_command("scene out").exit_code == 0
    expect red_and_blue("period-1", 14, 22) is (8..=160, 0)
    expect red_and_blue("period-1", 58, 66) is (8..=160, 0)
  })
}

// Each puddle stands for just one period, and the last stands for none of them.
const three_puddles = """
  size 50 10
  ants 0
  nest 0 0 1
  puddle 10 5 3 from 0 to 2
  puddle 20 5 3 from 2 to 5
  puddle 30 5 3 from 5 to 9
  puddle 40 5 3 from 9
  period first 2
  period second 3
  period third 4
  """

test "a puddle shows in its own period's picture and in the last, and in no other" with scenarios {
  with_scene(three_puddles, () => {
    expect run_command("scene out").exit_code == 0
    (name, expected) = each(
      ("period-1", [true, false, false, false]),
      ("period-2", [false, true, false, false]),
      ("period-3", [false, false, true, false]),
      ("all", [true, true, true, false]),
    )
    image = saved(name)
    expect [10, 20, 30, 40].map(x => image.at(x, 5).b > image.at(x, 5).r) == expected
  })
}

test "a small puddle on the nest's hole shows in the picture" with scenarios {
  with_scene("size 300 200\nnest 150 100 16\npuddle 150 100 2 from 0\nperiod day 1", () => {
    expect run_command("scene out").exit_code == 0
    hole = saved("all").at(150, 100)
    expect hole.b > hole.r + 30
  })
}

type Steps = Int where 1 <= it <= 40

// The exposures are taken here by counting forward, with none of main's loops.
test "each picture and report is of its own steps, however long the periods are" (
  second: Steps,
  third: Steps,
  zoom_in: Bool,
) with scenarios {
  text = """
    size 24 12
    ants 300
    nest 4 6 1
    patch oak 19 6 2 60
    stone 11 2 2
    puddle 12 8 2 from 70 to 110
    period first 81 red
    period second {second} lime
    period third {third} blue
    """
  scene = scene_file.parse(text)
  zoom: Zoom = if zoom_in { 2 } else { 1 }
  with_scene(text, () => {
    outcome = run_command("scene out --zoom {zoom}")
    var colony = Colony.new(scene), whole = Film.new(scene.size), reports = ""
    for index, period in scene.periods {
      var exposure = Exposure.new(scene.size), film = Film.new(scene.size)
      for step in 1..=period.steps.count() {
        colony.advance()
        if step % 8 == period.steps.count() % 8 { exposure.glimpse(colony.ground) }
      }

      film.add(exposure, period.tint)
      whole.add(exposure, period.tint)
      reports.add(report.describe(colony, index + 1, period, survey(colony)))
      expect saved("period-{index + 1}") == Ppm.read(picture.ppm(colony, period.steps, film, zoom))
    }

    all_steps = Span { start: 0, end: 81 + second + third }
    expect saved("all") == Ppm.read(picture.ppm(colony, all_steps, whole, zoom))
    expect outcome == CommandResult { stdout: reports }
  })
}

test "no trail marks a stone, or water that stood throughout" (seed: u16) with scenarios {
  text = """
    size 40 20
    seed {seed}
    nest 5 10 2
    patch oak 35 10 2 9000
    stone 14 6 3
    puddle 22 11 5 from 250
    period dry 250
    period wet 250
    """
  with_scene("{text}\nants 0", () => {
    expect run_command("scene out").exit_code == 0
    empty = saved("period-2")
    scenarios.write_file("scene", "{text}\nants 150")
    expect run_command("scene out").exit_code == 0
    busy = saved("period-2")
    var marked = 0
    for y, row in Blockage.at(scene_file.parse(text), 250).mask() {
      for x, is_blocked in row {
        if is_blocked { expect busy.at(x, y) == empty.at(x, y) }
        marked += Int(busy.at(x, y) != empty.at(x, y))
      }
    }

    expect marked > 100
  })
}

fn saved_svg() -> Element {
  Element.read(scenarios.read_file("out/trails.svg") else panic("trails.svg wasn't saved"))
}

test "trails.svg is only saved or replaced with --svg" with scenarios {
  with_scene(quiet_scene, () => {
    expect run_command("scene out").exit_code == 0 and read_file_bytes("out/trails.svg") is none
    scenarios.write_file("out/trails.svg", "earlier")
    expect run_command("scene out").exit_code == 0
    expect scenarios.read_file("out/trails.svg") == "earlier"
    expect run_command("scene out --svg --zoom 3").exit_code == 0
    expect saved_svg().get("width") == "24"
  })
}

test "a trails.svg that can't be saved exits with 3" with scenarios {
  with_scene(quiet_scene, () => {
    scenarios.write_file("out/trails.svg/in-the-way", "")
    outcome = run_command("scene out --svg")
    expect outcome.exit_code == 3 and outcome.stderr.contains("trails.svg")
  })
}

// The first puddle stands for part of each period, and the other for all of the second.
const showers = """
  size 24 12
  ants 300
  nest 4 6 1
  patch oak 19 6 2 60
  stone 11 2 2
  puddle 6 8 2 from 70 to 110
  puddle 2 3 1 from 81
  period first 81
  """

// The scent is added up here, with no exposure.
test "just the pixels whose mean scent reaches a tone are inked and counted" (
  seed: u16,
  steps: Steps,
) with scenarios {
  text = "{showers}\nperiod second {steps}\nseed {seed}\ntones 1 2 7 500"
  scene = scene_file.parse(text)
  with_scene(text, () => {
    outcome = run_command("scene out --svg")
    expect outcome.exit_code == 0
    reported = outcome.stdout.lines().filter(line => line.contains("Inked"))
    var colony = Colony.new(scene)
    for index, period in scene.periods {
      var glimpses = List<Ground>()
      for step in 1..=period.steps.count() {
        colony.advance()
        if step % 8 == period.steps.count() % 8 { glimpses.push(colony.ground) }
      }

      svg = saved_svg()
      var counts = List<Text>()
      for tone in scene.tones {
        ink = svg.ink(index + 1, tone)
        var inked = 0
        for y in 0..12 {
          for x in 0..24 {
            mean = F64(glimpses.sum(ground => Int(ground.scent[y][x]))) / F64(glimpses.size)
            expect winding(ink, center_of(x, y)) == Int(mean / footprint >= F64(tone))
            inked += winding(ink, center_of(x, y))
          }
        }

        counts.push("{inked} at {tone}")
      }

      expect reported[index] == "  Inked pixels: {counts.join(", ")}."
    }
  })
}

test "a pixel's mean scent is over its whole period, flooded or not" with scenarios {
  text = """
    size 1 1
    ants 1
    tones 1 4 5 17 18
    nest 0 0 1
    puddle 0 0 1 from 0 to 600
    puddle 0 0 1 from 2010
    period wet 600
    period first 1
    period next 9
    period long 1000
    period half 800
    """
  with_scene(text, () => {
    expect run_command("scene out --svg") == CommandResult {
      stdout: """
        Period 1, wet (steps 0 to 599, #ffa62b)
          Waiting for the water to dry: 1 ant.
          Inked pixels: 0 at 1, 0 at 4, 0 at 5, 0 at 17, 0 at 18.
        Period 2, first (steps 600 to 600, #2ec4f0)
          Inked pixels: 1 at 1, 0 at 4, 0 at 5, 0 at 17, 0 at 18.
        Period 3, next (steps 601 to 609, #ff4f9a)
          Inked pixels: 1 at 1, 1 at 4, 0 at 5, 0 at 17, 0 at 18.
        Period 4, long (steps 610 to 1609, #b4f04a)
          Inked pixels: 1 at 1, 1 at 4, 1 at 5, 1 at 17, 0 at 18.
        Period 5, half (steps 1610 to 2409, #9b7bff)
          Waiting for the water to dry: 1 ant.
          Inked pixels: 1 at 1, 1 at 4, 1 at 5, 0 at 17, 0 at 18.

        """,
    }
  })
}

test "pixels under the nest and the leaves are inked, and none behind a stone" with scenarios {
  text = """
    size 9 1
    ants 2000
    nest 0 0 1
    stone 5 0 1
    patch near 3 0 1 0
    patch behind 8 0 1 40
    period day 1000
    """
  with_scene(text, () => {
    expect run_command("scene out --svg --zoom 3") == CommandResult {
      stdout: """
        Period 1, day (steps 0 to 999, #ffa62b)
          near: linked by a chain of 2 pixels. Pieces: 0 at the patch, 0 carried, 0 in the nest.
          behind: not linked. Pieces: 40 at the patch, 0 carried, 0 in the nest.
          Inked pixels: 4 at 1, 4 at 3, 4 at 9, 4 at 27.

        """,
    }
  })
}

test "water that stood throughout keeps the ink out, until it dries" with scenarios {
  text = """
    size 12 1
    ants 5000
    tones 2
    nest 0 0 1
    stone 8 0 1
    puddle 4 0 1 from 0 to 1000
    period rain 1000 #0000ff
    period dry 1000
    """
  with_scene(text, () => {
    expect run_command("scene out --svg") == CommandResult {
      stdout: """
        Period 1, rain (steps 0 to 999, #0000ff)
          Inked pixels: 3 at 2.
        Period 2, dry (steps 1000 to 1999, #2ec4f0)
          Inked pixels: 7 at 2.

        """,
    }
  })
}

test "names are reported as they're written, and a tone that's missed as 0" with scenarios {
  text = """
    size 60 40
    ants 0
    nest 10 20 4
    patch <fig&"oak"> 45 20 6 70
    period ]]>--día 10 #102030
    """
  with_scene(text, () => {
    expect run_command("scene out --svg") == CommandResult {
      stdout: """
        Period 1, ]]>--día (steps 0 to 9, #102030)
          <fig&"oak">: not linked. Pieces: 70 at the patch, 0 carried, 0 in the nest.
          Inked pixels: 0 at 1, 0 at 3, 0 at 9, 0 at 27.

        """,
    }
  })
}

test "without --svg, tones add nothing to the report" with scenarios {
  text = """
    size 9 1
    ants 2000
    nest 0 0 1
    stone 5 0 1
    patch near 3 0 1 0
    patch behind 8 0 1 40
    tones 1 2 3 4 5 6 7 500
    period day 1000
    """
  with_scene(text, () => {
    expect run_command("scene out") == CommandResult {
      stdout: """
        Period 1, day (steps 0 to 999, #ffa62b)
          near: linked by a chain of 2 pixels. Pieces: 0 at the patch, 0 carried, 0 in the nest.
          behind: not linked. Pieces: 40 at the patch, 0 carried, 0 in the nest.

        """,
    }
  })
}

test "a job with --svg is refused as any other is, and writes nothing" with scenarios {
  (lines, zoom, exit_code, words) = each(
    ("period day 10\ntones 3 9 9", 1, 1, "scene:3:"),
    ("tones 1 2 3 4 5 6 7 8 9\nperiod day 10", 1, 1, "scene:2:"),
    ("tones 5\nperiod day 10", 20, 2, "19"),
  )
  with_scene("nest 10 10 4\n{lines}", () => {
    outcome = run_command("scene out --svg --zoom {zoom}")
    expect outcome.exit_code == exit_code and outcome.stderr.contains(words)
    expect outcome.stdout == "" and read_file_bytes("out/trails.svg") is none
  })
}

test "neither --svg nor tones changes the pictures, or the report's other lines" with scenarios {
  text = "{showers}\nperiod second 40"
  names = ["period-1", "period-2", "all"]
  with_scene(text, () => {
    plain = run_command("scene out")
    pictures = names.map(name => saved(name))
    scenarios.write_file("scene", "{text}\ntones 2 6 18")
    inked = run_command("scene out --svg")
    expect inked.stdout.lines().filter(line => not line.contains("Inked")) == plain.stdout.lines()
    expect inked.exit_code == 0 and names.map(name => saved(name)) == pictures
  })
}

test "a period's guides have just the puddles that stood at any of its steps" with scenarios {
  // No glimpse sees the first of these two, and the other lasts from one period into the next.
  text = "{three_puddles}\npuddle 5 5 1 from 3 to 4\npuddle 45 5 1 from 4 to 6"
  outlines = scene_file.parse(text).puddles.map(puddle => guides.lumpy_outline(puddle.area))
  with_scene(text, () => {
    expect run_command("scene out --svg").exit_code == 0
    standing: List<List<Int>> = [[0], [1, 4, 5], [2, 5]]
    for index, puddles in standing {
      shapes = saved_svg().child("period-{index + 1}-guides").children
      expect shapes.map(shape => shape.points())
        == puddles.map(puddle => outlines[puddle].map(point_of))
    }
  })
}

test "a period's guides have just the chains that are reported" with scenarios {
  text = """
    size 9 1
    ants 2000
    nest 0 0 1
    patch <far> 8 0 1 900000
    patch home 2 0 1 0
    puddle 4 0 1 from 1000
    period dry 1000
    period wet 1
    """
  with_scene(text, () => {
    lines = run_command("scene out --svg").stdout.lines().filter(line => line.contains("linked"))
    expect lines.map(line => line.cut('.').0.trim()) == [
      "<far>: linked by a chain of 7 pixels",
      "home: linked by a chain of 1 pixel",
      "<far>: not linked",
      "home: linked by a chain of 1 pixel",
    ]
    svg = saved_svg()
    expect svg.ids() == ["period-1", "period-2", "guides", "period-1-guides", "period-2-guides"]
    [far, home] = svg.child("period-1-guides").children else panic("two patches are linked")
    expect far.name == "polyline" and far.title() == "&lt;far&gt;" and home.title() == "home"
    expect far.points() == [7, 6, 5, 4, 3, 2, 1].map(x => center_of(x, 0))
    expect home.points() == [center_of(1, 0), center_of(1, 0)]
    [puddle, chain] = svg.child("period-2-guides").children else panic("one patch is linked")
    expect puddle.name == "polygon" and chain == home
    expect svg.child("period-2-guides").get("stroke") == "#176278"
  })
}

test "a wrong or second despeckle line is a mistake, with or without --svg" with scenarios {
  (text, place) = each(
    ("nest 10 10 4\nperiod day 10\ndespeckle 1001", "scene:3:"),
    ("despeckle 5\nnest 10 10 4\nperiod day 10\ndespeckle 5", "scene:4:"),
  )
  with_scene(text, () => {
    outcome = run_command(each("scene out", "scene out --svg"))
    expect outcome.exit_code == 1 and outcome.stdout == "" and outcome.stderr.contains(place)
  })
}

test "a tone whose ink is all specks has no path, and is reported as 0" with scenarios {
  with_scene("size 4 1\nants 2000\nnest 0 0 1\nperiod day 1000\ntones 2\ndespeckle 4", () => {
    expect run_command("scene out --svg") == CommandResult {
      stdout: "Period 1, day (steps 0 to 999, #ffa62b)\n  Inked pixels: 0 at 2.\n",
    }

    expect saved_svg().child("period-1").ids().is_empty()
  })
}

const oak_trail =
  "size 90 60\nants 800\nseed 18\nnest 22 30 3\npatch oak 75 15 4 900\nperiod day 600"

test "despeckle changes the counts of inked pixels, and adds none without --svg" with scenarios {
  (limit, options, last_line) = each(
    (0, " --svg", "  Inked pixels: 2645 at 1, 1615 at 3, 933 at 9, 470 at 27.\n"),
    (1, " --svg", "  Inked pixels: 2646 at 1, 1615 at 3, 933 at 9, 468 at 27.\n"),
    (1000, "", ""),
  )
  with_scene("{oak_trail}\ndespeckle {limit}", () => {
    expect run_command("scene out{options}") == CommandResult {
      stdout: """
        Period 1, day (steps 0 to 599, #ffa62b)
          oak: linked by a chain of 60 pixels. Pieces: 0 at the patch, 0 carried, 900 in the nest.
        {last_line}
        """,
    }
  })
}

test "each period is cleaned by itself, whatever the zoom" with scenarios {
  text = """
    size 60 40
    ants 400
    seed 1
    nest 15 20 3
    patch oak 50 10 4 900
    period dawn 400
    period noon 200
    despeckle 4
    """
  with_scene(text, () => {
    expect run_command("scene out --svg --zoom 3") == CommandResult {
      stdout: """
        Period 1, dawn (steps 0 to 399, #ffa62b)
          oak: linked by a chain of 37 pixels. Pieces: 202 at the patch, 130 carried, 568 in the nest.
          Inked pixels: 852 at 1, 491 at 3, 236 at 9, 126 at 27.
        Period 2, noon (steps 400 to 599, #2ec4f0)
          oak: linked by a chain of 37 pixels. Pieces: 0 at the patch, 0 carried, 900 in the nest.
          Inked pixels: 1253 at 1, 877 at 3, 532 at 9, 295 at 27.

        """,
    }
  })
}

test "a small scene is cleaned up to its border" with scenarios {
  with_scene("size 12 8\nants 30\nseed 3\nnest 6 4 2\nperiod day 600\ndespeckle 8", () => {
    expect run_command("scene out --svg").stdout.lines() == [
      "Period 1, day (steps 0 to 599, #ffa62b)",
      "  Inked pixels: 72 at 1, 51 at 3, 33 at 9, 15 at 27.",
    ]
  })
}

test "a pinhole isn't filled over a stone, or over water that stood throughout" with scenarios {
  (obstacles, expected) = each(
    ("stone 3 3 1", [0, 0]),
    ("puddle 3 3 1 from 0 to 600", [0, 1]),
    ("puddle 3 3 1 from 600", [1, 0]),
    ("puddle 3 3 1 from 0 to 700\npuddle 3 3 1 from 700", [0, 0]),
    // No glimpse sees the one step at which these are dry.
    ("puddle 3 3 1 from 1", [1, 0]),
    ("puddle 3 3 1 from 0 to 600\npuddle 3 3 1 from 601", [0, 1]),
  )
  text = "size 7 7\nants 600\nnest 5 3 1\ntones 1\ndespeckle 12\nperiod a 600\nperiod b 200"
  with_scene("{text}\n{obstacles}", () => {
    counts = run_command("scene out --svg").stdout.lines().filter(line => line.contains("Inked"))
    for index, is_filled in expected {
      expect counts[index] == "  Inked pixels: {44 + 5 * is_filled} at 1."
      path = saved_svg().child("period-{index + 1}").child("period-{index + 1}-tone-1")
      expect winding(path.outlines(), center_of(3, 3)) == is_filled
    }
  })
}

// So few ants leave many specks.
const sparse_trail = """
  size 30 16
  ants 30
  nest 4 8 1
  patch oak 25 8 2 600
  stone 14 3 2
  puddle 8 12 2 from 70
  tones 1 2 3
  period first 81
  period second 3
  """

test "despeckle changes the ink and its counts, and nothing else" with scenarios {
  names = ["period-1", "period-2", "all"]
  guides = ["guides", "period-1-guides", "period-2-guides"]
  with_scene(sparse_trail, () => {
    plain = run_command("scene out --svg").stdout.lines()
    (pictures, svg) = (names.map(name => saved(name)), saved_svg())
    scenarios.write_file("scene", "{sparse_trail}\ndespeckle {each(3, 1000)}")
    cleaned = run_command("scene out --svg")
    expect cleaned.exit_code == 0 and cleaned.stdout.lines().size == plain.size
    for at, line in cleaned.stdout.lines() { expect line == plain[at] or line.contains("Inked") }
    expect cleaned.stdout.lines() != plain and saved_svg() != svg
    expect names.map(name => saved(name)) == pictures
    expect guides.all(id => saved_svg().child(id) == svg.child(id))
  })
}

test "despeckle 0 changes no byte of trails.svg or the report" with scenarios {
  with_scene(sparse_trail, () => {
    plain = run_command("scene plain --svg")
    scenarios.write_file("scene", "{sparse_trail}\ndespeckle 0")
    expect plain.exit_code == 0 and run_command("scene out --svg") == plain
    expect read_file_bytes("out/trails.svg") == read_file_bytes("plain/trails.svg")
  })
}

// Which pixels of `sparse_trail` have their centers inside a tone's path.
fn inked_in(svg: Element, number: Int, tone: Int) -> Flags {
  ink = svg.ink(number, tone)
  List.filled_by(16, y => List.filled_by(30, x => winding(ink, center_of(x, y)) != 0))
}

type SmallLimit = Int where 1 <= it <= 20

test "each path is cleaned as a plain search would, and the report counts what's inside it" (
  seed: u16,
  limit: SmallLimit,
) with scenarios {
  text = "{sparse_trail}\nseed {seed}"
  scene = scene_file.parse(text)
  with_scene(text, () => {
    expect run_command("scene out --svg").exit_code == 0
    plain = saved_svg()
    scenarios.write_file("scene", "{text}\ndespeckle {limit}")
    outcome = run_command("scene out --svg")
    reported = outcome.stdout.lines().filter(line => line.contains("Inked"))
    cleaned = saved_svg()

    // The puddle is dry as the first period begins, and stands for all of the second.
    for index, start in [0, 81] {
      blocked = Blockage.at(scene, start).mask()
      counts = scene.tones.map(tone => {
        inked = inked_in(cleaned, index + 1, tone)
        expect inked == plain_crumbs.clean(inked_in(plain, index + 1, tone), limit, blocked)
        "{inked.sum(row => row.count(is_inked => is_inked))} at {tone}"
      })

      expect reported[index] == "  Inked pixels: {counts.join(", ")}."
    }
  })
}

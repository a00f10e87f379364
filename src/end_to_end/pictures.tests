// Which trails and which water each of a job's pictures shows.
import server/scenarios { CommandResult, run_command }
import ../blockage { Blockage }
import ../colony { Colony }
import ../exposure { Exposure, Film }
import ../findings { survey }
import ../picture { Zoom }
import ../report
import ../scene { Span }
import ../scene_file
import ../testing/commands { Steps, saved, three_puddles, with_scene }
import ../testing/ppm_reader { Dot, Ppm }

// How many pixels in these columns of a picture that's 80 by 20 are plainly red, and plainly blue.
fn red_and_blue(name: Str, left: Int, right: Int) -> (Int, Int) {
  image = saved(name)
  expect (image.width, image.height) == (80, 20)
  var red = 0, blue = 0
  for y in 0..image.height {
    for x in left..right {
      Dot { r, g, b } = image.at(x, y)
      red += Int(r > 120 and g < 40 and b < 80)
      blue += Int(b > 120 and g < 40 and r < 80)
    }
  }

  (red, blue)
}

// The ants can only go left at first, and only right later. Each puddle covers the full height of
// the eight columns around its center.
const two_routes = """
  size 80 20
  ants 200
  nest 40 10 2
  patch west 5 10 2 9000
  patch east 75 10 2 9000
  puddle 62 10 11 from 0 to 600
  puddle 18 10 11 from 600
  period old 600 red
  period new 600 blue
  """

test "an old route and a new one have their own periods' colors" with scenarios {
  with_scene(two_routes, () => {
    expect run_command("scene out").exit_code == 0
    expect red_and_blue("period-1", 14, 22) is (8..=160, 0)
      and red_and_blue("period-1", 58, 66) == (0, 0)
    expect red_and_blue("period-2", 14, 22) == (0, 0)
      and red_and_blue("period-2", 58, 66) is (0, 8..=160)
    expect red_and_blue("all", 14, 22) is (8..=160, 0)
      and red_and_blue("all", 58, 66) is (0, 8..=160)
  })
}

test "a route shows in its period's picture even if it's gone by the end" with scenarios {
  one_period = two_routes.replace("old 600 red\nperiod new 600 blue", "both 1200 red")
  with_scene(one_period, () => {
    expect run_command("scene out").exit_code == 0
    expect red_and_blue("period-1", 14, 22) is (8..=160, 0)
    expect red_and_blue("period-1", 58, 66) is (8..=160, 0)
  })
}

test "a puddle shows in its own period's picture and in the last, and in no other" with scenarios {
  with_scene(three_puddles, () => {
    expect run_command("scene out").exit_code == 0
    (name, expected) = each(
      ("period-1", [true, false, false, false]),
      ("period-2", [false, true, false, false]),
      ("period-3", [false, false, true, false]),
      ("all", [true, true, true, false]),
    )
    image = saved(name)
    expect [10, 20, 30, 40].map(x => image.at(x, 5).b > image.at(x, 5).r) == expected
  })
}

test "a small puddle on the nest's hole shows in the picture" with scenarios {
  with_scene("size 300 200\nnest 150 100 16\npuddle 150 100 2 from 0\nperiod day 1", () => {
    expect run_command("scene out").exit_code == 0
    hole = saved("all").at(150, 100)
    expect hole.b > hole.r + 30
  })
}

// The exposures are taken here by counting forward, with none of the job's loops.
test "each picture and report is of its own steps, however long the periods are" (
  second: Steps,
  third: Steps,
  zoom_in: Bool,
) with scenarios {
  text = """
    size 24 12
    ants 300
    nest 4 6 1
    patch oak 19 6 2 60
    stone 11 2 2
    puddle 12 8 2 from 70 to 110
    period first 81 red
    period second {second} lime
    period third {third} blue
    """
  scene = scene_file.parse(text)
  zoom: Zoom = if zoom_in { 2 } else { 1 }
  with_scene(text, () => {
    outcome = run_command("scene out --zoom {zoom}")
    var colony = Colony.new(scene), whole = Film.new(scene.size), reports = ""
    for index, period in scene.periods {
      var exposure = Exposure.new(scene.size), film = Film.new(scene.size)
      for step in 1..=period.steps.count() {
        colony.advance()
        if step % 8 == period.steps.count() % 8 { exposure.glimpse(colony.ground) }
      }

      film.add(exposure, period.tint)
      whole.add(exposure, period.tint)
      reports.add(report.describe(colony, index + 1, period, survey(colony)))
      expect saved("period-{index + 1}") == Ppm.read(picture.ppm(colony, period.steps, film, zoom))
    }

    all_steps = Span { start: 0, end: 81 + second + third }
    expect saved("all") == Ppm.read(picture.ppm(colony, all_steps, whole, zoom))
    expect outcome == CommandResult { stdout: reports }
  })
}

test "no trail marks a stone, or water that stood throughout" (seed: u16) with scenarios {
  text = """
    size 40 20
    seed {seed}
    nest 5 10 2
    patch oak 35 10 2 9000
    stone 14 6 3
    puddle 22 11 5 from 250
    period dry 250
    period wet 250
    """
  with_scene("{text}\nants 0", () => {
    expect run_command("scene out").exit_code == 0
    empty = saved("period-2")
    scenarios.write_file("scene", "{text}\nants 150")
    expect run_command("scene out").exit_code == 0
    busy = saved("period-2")
    var marked = 0
    for y, row in Blockage.at(scene_file.parse(text), 250).mask() {
      for x, is_blocked in row {
        if is_blocked { expect busy.at(x, y) == empty.at(x, y) }
        marked += Int(busy.at(x, y) != empty.at(x, y))
      }
    }

    expect marked > 100
  })
}

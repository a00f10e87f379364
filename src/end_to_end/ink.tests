// Which pixels --svg inks and counts, without despeckle.
import server/scenarios { CommandResult, run_command }
import ../colony { Colony }
import ../ground { Ground, footprint }
import ../scene_file
import ../testing/commands { Steps, ink_lines, saved, saved_svg, with_scene }
import ../testing/polygons { center_of, winding }

// The first puddle stands for part of each period, and the other for all of the second.
const showers = """
  size 24 12
  ants 300
  nest 4 6 1
  patch oak 19 6 2 60
  stone 11 2 2
  puddle 6 8 2 from 70 to 110
  puddle 2 3 1 from 81
  period first 81
  """

// The scent is added up here, with no exposure.
test "just the pixels whose mean scent reaches a tone are inked and counted" (
  seed: u16,
  steps: Steps,
) with scenarios {
  text = "{showers}\nperiod second {steps}\nseed {seed}\ntones 1 2 7 500"
  scene = scene_file.parse(text)
  with_scene(text, () => {
    outcome = run_command("scene out --svg")
    expect outcome.exit_code == 0
    reported = ink_lines(outcome)
    var colony = Colony.new(scene)
    for index, period in scene.periods {
      var glimpses = List<Ground>()
      for step in 1..=period.steps.count() {
        colony.advance()
        if step % 8 == period.steps.count() % 8 { glimpses.push(colony.ground) }
      }

      svg = saved_svg()
      var counts = List<Text>()
      for tone in scene.tones {
        ink = svg.ink(index + 1, tone)
        var inked = 0
        for y in 0..12 {
          for x in 0..24 {
            mean = F64(glimpses.sum(ground => Int(ground.scent[y][x]))) / F64(glimpses.size)
            expect winding(ink, center_of(x, y)) == Int(mean / footprint >= F64(tone))
            inked += winding(ink, center_of(x, y))
          }
        }

        counts.push("{inked} at {tone}")
      }

      expect reported[index] == "  Inked pixels: {counts.join(", ")}."
    }
  })
}

test "a pixel's mean scent is over its whole period, flooded or not" with scenarios {
  text = """
    size 1 1
    ants 1
    tones 1 4 5 17 18
    nest 0 0 1
    puddle 0 0 1 from 0 to 600
    puddle 0 0 1 from 2010
    period wet 600
    period first 1
    period next 9
    period long 1000
    period half 800
    """
  with_scene(text, () => {
    expect run_command("scene out --svg") == CommandResult {
      stdout: """
        Period 1, wet (steps 0 to 599, #ffa62b)
          Waiting for the water to dry: 1 ant.
          Inked pixels: 0 at 1, 0 at 4, 0 at 5, 0 at 17, 0 at 18.
        Period 2, first (steps 600 to 600, #2ec4f0)
          Inked pixels: 1 at 1, 0 at 4, 0 at 5, 0 at 17, 0 at 18.
        Period 3, next (steps 601 to 609, #ff4f9a)
          Inked pixels: 1 at 1, 1 at 4, 0 at 5, 0 at 17, 0 at 18.
        Period 4, long (steps 610 to 1609, #b4f04a)
          Inked pixels: 1 at 1, 1 at 4, 1 at 5, 1 at 17, 0 at 18.
        Period 5, half (steps 1610 to 2409, #9b7bff)
          Waiting for the water to dry: 1 ant.
          Inked pixels: 1 at 1, 1 at 4, 1 at 5, 0 at 17, 0 at 18.

        """,
    }
  })
}

test "pixels under the nest and the leaves are inked, and none behind a stone" with scenarios {
  text = """
    size 9 1
    ants 2000
    nest 0 0 1
    stone 5 0 1
    patch near 3 0 1 0
    patch behind 8 0 1 40
    period day 1000
    """
  with_scene(text, () => {
    expect run_command("scene out --svg --zoom 3") == CommandResult {
      stdout: """
        Period 1, day (steps 0 to 999, #ffa62b)
          near: linked by a chain of 2 pixels. Pieces: 0 at the patch, 0 carried, 0 in the nest.
          behind: not linked. Pieces: 40 at the patch, 0 carried, 0 in the nest.
          Inked pixels: 4 at 1, 4 at 3, 4 at 9, 4 at 27.

        """,
    }
  })
}

test "water that stood throughout keeps the ink out, until it dries" with scenarios {
  text = """
    size 12 1
    ants 5000
    tones 2
    nest 0 0 1
    stone 8 0 1
    puddle 4 0 1 from 0 to 1000
    period rain 1000 #0000ff
    period dry 1000
    """
  with_scene(text, () => {
    expect run_command("scene out --svg") == CommandResult {
      stdout: """
        Period 1, rain (steps 0 to 999, #0000ff)
          Inked pixels: 3 at 2.
        Period 2, dry (steps 1000 to 1999, #2ec4f0)
          Inked pixels: 7 at 2.

        """,
    }
  })
}

test "neither --svg nor tones changes the pictures, or the report's other lines" with scenarios {
  text = "{showers}\nperiod second 40"
  names = ["period-1", "period-2", "all"]
  with_scene(text, () => {
    plain = run_command("scene out")
    pictures = names.map(name => saved(name))
    scenarios.write_file("scene", "{text}\ntones 2 6 18")
    inked = run_command("scene out --svg")
    expect inked.stdout.lines().filter(line => not line.contains("Inked")) == plain.stdout.lines()
    expect inked.exit_code == 0 and names.map(name => saved(name)) == pictures
  })
}

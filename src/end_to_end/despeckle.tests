// How despeckle cleans the ink, and what it leaves alone.
import server/scenarios { CommandResult, read_file_bytes, run_command }
import ../blockage { Blockage }
import ../scene_file
import ../testing/commands { ink_lines, saved, saved_svg, with_scene }
import ../testing/plain_crumbs { Flags }
import ../testing/polygons { center_of, winding }
import ../testing/svg_reader { Element }

test "a tone whose ink is all specks has no path, and is reported as 0" with scenarios {
  with_scene("size 4 1\nants 2000\nnest 0 0 1\nperiod day 1000\ntones 2\ndespeckle 4", () => {
    expect run_command("scene out --svg") == CommandResult {
      stdout: "Period 1, day (steps 0 to 999, #ffa62b)\n  Inked pixels: 0 at 2.\n",
    }

    expect saved_svg().child("period-1").ids().is_empty()
  })
}

const oak_trail =
  "size 90 60\nants 800\nseed 18\nnest 22 30 3\npatch oak 75 15 4 900\nperiod day 600"

test "despeckle changes the counts of inked pixels, and adds none without --svg" with scenarios {
  (limit, options, last_line) = each(
    (0, " --svg", "  Inked pixels: 2645 at 1, 1615 at 3, 933 at 9, 470 at 27.\n"),
    (1, " --svg", "  Inked pixels: 2646 at 1, 1615 at 3, 933 at 9, 468 at 27.\n"),
    (1000, "", ""),
  )
  with_scene("{oak_trail}\ndespeckle {limit}", () => {
    expect run_command("scene out{options}") == CommandResult {
      stdout: """
        Period 1, day (steps 0 to 599, #ffa62b)
          oak: linked by a chain of 60 pixels. Pieces: 0 at the patch, 0 carried, 900 in the nest.
        {last_line}
        """,
    }
  })
}

test "each period is cleaned by itself, whatever the zoom" with scenarios {
  text = """
    size 60 40
    ants 400
    seed 1
    nest 15 20 3
    patch oak 50 10 4 900
    period dawn 400
    period noon 200
    despeckle 4
    """
  with_scene(text, () => {
    expect run_command("scene out --svg --zoom 3") == CommandResult {
      stdout: """
        Period 1, dawn (steps 0 to 399, #ffa62b)
          oak: linked by a chain of 37 pixels. Pieces: 202 at the patch, 130 carried, 568 in the nest.
          Inked pixels: 852 at 1, 491 at 3, 236 at 9, 126 at 27.
        Period 2, noon (steps 400 to 599, #2ec4f0)
          oak: linked by a chain of 37 pixels. Pieces: 0 at the patch, 0 carried, 900 in the nest.
          Inked pixels: 1253 at 1, 877 at 3, 532 at 9, 295 at 27.

        """,
    }
  })
}

test "a small scene is cleaned up to its border" with scenarios {
  with_scene("size 12 8\nants 30\nseed 3\nnest 6 4 2\nperiod day 600\ndespeckle 8", () => {
    expect run_command("scene out --svg").stdout.lines() == [
      "Period 1, day (steps 0 to 599, #ffa62b)",
      "  Inked pixels: 72 at 1, 51 at 3, 33 at 9, 15 at 27.",
    ]
  })
}

test "a pinhole isn't filled over a stone, or over water that stood throughout" with scenarios {
  (obstacles, expected) = each(
    ("stone 3 3 1", [0, 0]),
    ("puddle 3 3 1 from 0 to 600", [0, 1]),
    ("puddle 3 3 1 from 600", [1, 0]),
    ("puddle 3 3 1 from 0 to 700\npuddle 3 3 1 from 700", [0, 0]),
    // No glimpse sees the one step at which these are dry.
    ("puddle 3 3 1 from 1", [1, 0]),
    ("puddle 3 3 1 from 0 to 600\npuddle 3 3 1 from 601", [0, 1]),
  )
  text = "size 7 7\nants 600\nnest 5 3 1\ntones 1\ndespeckle 12\nperiod a 600\nperiod b 200"
  with_scene("{text}\n{obstacles}", () => {
    counts = ink_lines(run_command("scene out --svg"))
    for index, is_filled in expected {
      expect counts[index] == "  Inked pixels: {44 + 5 * is_filled} at 1."
      path = saved_svg().child("period-{index + 1}").child("period-{index + 1}-tone-1")
      expect winding(path.outlines(), center_of(3, 3)) == is_filled
    }
  })
}

// So few ants leave many specks.
const sparse_trail = """
  size 30 16
  ants 30
  nest 4 8 1
  patch oak 25 8 2 600
  stone 14 3 2
  puddle 8 12 2 from 70
  tones 1 2 3
  period first 81
  period second 3
  """

test "despeckle changes the ink and its counts, and nothing else" with scenarios {
  names = ["period-1", "period-2", "all"]
  guides = ["guides", "period-1-guides", "period-2-guides"]
  with_scene(sparse_trail, () => {
    plain = run_command("scene out --svg").stdout.lines()
    (pictures, svg) = (names.map(name => saved(name)), saved_svg())
    scenarios.write_file("scene", "{sparse_trail}\ndespeckle {each(3, 1000)}")
    cleaned = run_command("scene out --svg")
    expect cleaned.exit_code == 0 and cleaned.stdout.lines().size == plain.size
    for at, line in cleaned.stdout.lines() { expect line == plain[at] or line.contains("Inked") }
    expect cleaned.stdout.lines() != plain and saved_svg() != svg
    expect names.map(name => saved(name)) == pictures
    expect guides.all(id => saved_svg().child(id) == svg.child(id))
  })
}

test "despeckle 0 changes no byte of trails.svg or the report" with scenarios {
  with_scene(sparse_trail, () => {
    plain = run_command("scene plain --svg")
    scenarios.write_file("scene", "{sparse_trail}\ndespeckle 0")
    expect plain.exit_code == 0 and run_command("scene out --svg") == plain
    expect read_file_bytes("out/trails.svg") == read_file_bytes("plain/trails.svg")
  })
}

// Which pixels of `sparse_trail` have their centers inside a tone's path.
fn inked_in(svg: Element, number: Int, tone: Int) -> Flags {
  ink = svg.ink(number, tone)
  List.filled_by(16, y => List.filled_by(30, x => winding(ink, center_of(x, y)) != 0))
}

type SmallLimit = Int where 1 <= it <= 20

test "each path is cleaned as a plain search would, and the report counts what's inside it" (
  seed: u16,
  limit: SmallLimit,
) with scenarios {
  text = "{sparse_trail}\nseed {seed}"
  scene = scene_file.parse(text)
  with_scene(text, () => {
    expect run_command("scene out --svg").exit_code == 0
    plain = saved_svg()
    scenarios.write_file("scene", "{text}\ndespeckle {limit}")
    outcome = run_command("scene out --svg")
    reported = ink_lines(outcome)
    cleaned = saved_svg()

    // The puddle is dry as the first period begins, and stands for all of the second.
    for index, start in [0, 81] {
      blocked = Blockage.at(scene, start).mask()
      counts = scene.tones.map(tone => {
        inked = inked_in(cleaned, index + 1, tone)
        expect inked == plain_crumbs.clean(inked_in(plain, index + 1, tone), limit, blocked)
        "{inked.sum(row => row.count(is_inked => is_inked))} at {tone}"
      })

      expect reported[index] == "  Inked pixels: {counts.join(", ")}."
    }
  })
}

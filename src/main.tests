// These tests run the real main on a simulated machine.
import server/scenarios { CommandResult, read_file_bytes, run_command }

// Runs a test's commands on a machine where the file "scene" has this text.
fn with_scene(text: Str, commands: fn()) {
  scenarios.run(main, autostart: false, files: [("scene", text)], commands)
}

test "a mistake in the scene exits with 1, and says where it is" with scenarios {
  with_scene("nest 5 5 2\nstone 1", () => {
    expect run_command("scene out")
      == CommandResult { exit_code: 1, stderr: "trails: scene:2: expected 'stone X Y RADIUS'\n" }
  })
}

test "a scene that can't be read exits with 2" with scenarios {
  with_scene("", () => {
    expect run_command("x out")
      == CommandResult { exit_code: 2, stderr: "trails: \"x\": no such file or folder\n" }
  })
}

const quiet_scene = "size 8 6\nants 0\nnest 1 1 1\npatch oak 6 4 1 7\nperiod dry 3\nperiod wet 2"

test "prints a report on each period" with scenarios {
  with_scene(quiet_scene, () => {
    expect run_command("scene out") == CommandResult {
      stdout: """
        Period 1, dry (steps 0 to 2, #ffa62b)
          oak: not linked. Pieces: 7 at the patch, 0 carried, 0 in the nest.
        Period 2, wet (steps 3 to 4, #2ec4f0)
          oak: not linked. Pieces: 7 at the patch, 0 carried, 0 in the nest.

        """,
    }
  })
}

test "saves a picture of each period, and one of them all" with scenarios {
  with_scene(quiet_scene, () => {
    expect run_command("scene book/page").exit_code == 0
    for name in ["period-1", "period-2", "all"] {
      file = read_file_bytes("book/page/{name}.ppm") else panic("{name} wasn't saved")
      expect file.strip_prefix("P6\n8 6\n255\n")?.size == 3 * 8 * 6
    }
  })
}

test "a folder that can't be made exits with 3, before any work is done" with scenarios {
  with_scene(quiet_scene, () => {
    outcome = run_command("scene scene/out")
    expect (outcome.exit_code, outcome.stdout) == (3, "")
  })
}

test "--zoom enlarges the pictures, and leaves the report alone" with scenarios {
  with_scene(quiet_scene, () => {
    expect run_command("scene big --zoom 3") == run_command("scene small")
    file = read_file_bytes("big/all.ppm") else panic("it wasn't saved")
    expect file.strip_prefix("P6\n24 18\n255\n")?.size == 3 * 24 * 18
    expect run_command("scene big --zoom 0").exit_code == 2
  })
}

// How many pixels in these columns of a picture that's 80 by 20 are plainly red, and plainly blue.
fn red_and_blue(name: Str, left: Int, right: Int) -> (Int, Int) {
  file = read_file_bytes("out/{name}.ppm") else panic("{name} wasn't saved")
  pixels = file.strip_prefix("P6\n80 20\n255\n") else panic("{name} has the wrong header")
  var red = 0, blue = 0
  for index in 0..80 * 20 {
    [r, g, b] = pixels[3 * index..3 * index + 3] else panic("a pixel has three bytes")
    if left <= index % 80 < right and g < 40 {
      red += Int(r > 120 and b < 80)
      blue += Int(b > 120 and r < 80)
    }
  }

  (red, blue)
}

// The ants can only go left at first, and only right later. Each puddle covers the full height of
// the eight columns around its center.
const two_routes = """
  size 80 20
  ants 200
  nest 40 10 2
  patch west 5 10 2 9000
  patch east 75 10 2 9000
  puddle 62 10 11 from 0 to 600
  puddle 18 10 11 from 600
  period old 600 red
  period new 600 blue
  """

test "an old route and a new one have their own periods' colors" with scenarios {
  with_scene(two_routes, () => {
    expect run_command("scene out").exit_code == 0
    expect red_and_blue("period-1", 14, 22) is (8..=160, 0)
      and red_and_blue("period-1", 58, 66) == (0, 0)
    expect red_and_blue("period-2", 14, 22) == (0, 0)
      and red_and_blue("period-2", 58, 66) is (0, 8..=160)
    expect red_and_blue("all", 14, 22) is (8..=160, 0)
      and red_and_blue("all", 58, 66) is (0, 8..=160)
  })
}

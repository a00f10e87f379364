// The jobs that main refuses, with their messages and exit codes. The rest are in end_to_end/.
import server/scenarios { CommandResult, read_file_bytes, run_command }
import ./testing/commands { with_scene }

test "a scene that can't be read exits with 2" with scenarios {
  with_scene("", () => {
    expect run_command("x out")
      == CommandResult { exit_code: 2, stderr: "trails: \"x\": no such file or folder\n" }
  })
}

test "a mistake in the scene exits with 1, and says where it is" with scenarios {
  with_scene("nest 5 5 2\nstone 1", () => {
    expect run_command("scene out")
      == CommandResult { exit_code: 1, stderr: "trails: scene:2: expected 'stone X Y RADIUS'\n" }
  })
}

test "a mistake in the whole scene names no line" with scenarios {
  with_scene("nest 5 5 2", () => {
    expect run_command("scene out")
      == CommandResult { exit_code: 1, stderr: "trails: scene: there's no 'period' line\n" }
  })
}

test "a covered nest, a repeated name and a puddle that never stands are mistakes" with scenarios {
  (lines, message) = each(
    ("stone 12 10 3", "scene: a stone covers the nest's center, where the ants come out"),
    ("patch oak 50 50 5 9\npatch oak 80 50 5 9", "scene:3: there's already a patch named 'oak'"),
    ("puddle 50 50 5 from 7 to 7", "scene:2: a puddle has to dry after it appears"),
  )
  with_scene("nest 10 10 4\n{lines}\nperiod day 10", () => {
    expect run_command("scene out") == CommandResult { exit_code: 1, stderr: "trails: {message}\n" }
  })
}

test "a wrong or second despeckle line is a mistake, with or without --svg" with scenarios {
  (text, place) = each(
    ("nest 10 10 4\nperiod day 10\ndespeckle 1001", "scene:3:"),
    ("despeckle 5\nnest 10 10 4\nperiod day 10\ndespeckle 5", "scene:4:"),
  )
  with_scene(text, () => {
    outcome = run_command(each("scene out", "scene out --svg"))
    expect outcome.exit_code == 1 and outcome.stdout == "" and outcome.stderr.contains(place)
  })
}

// Its folder can't be made, so a job that isn't refused exits with 3 before it takes any memory.
fn try_job(zoom: Int) -> CommandResult { run_command("scene scene/out --zoom {zoom}") }

test "a job that's too large is refused, and the limit is named" with scenarios {
  (lines, zoom, exit_code, words) = each(
    ("size 20 20\nants 1000001", 1, 1, ["scene:2:", "1000000"]),
    ("size 5001 5000\nants 0", 100, 1, ["scene:1:", "25000000"]),
    ("", 20, 2, ["200000000", "19"]),
    ("", 100, 2, ["200000000", "19"]),
  )
  with_scene("{lines}\nnest 10 10 4\nperiod day 2400", () => {
    outcome = try_job(zoom)
    expect outcome.exit_code == exit_code and outcome.stdout == ""
    expect words.all(word => outcome.stderr.contains(word))
  })
}

test "a job that's exactly at a limit isn't refused" with scenarios {
  (lines, zoom) = each(("ants 1000000", 1), ("size 5000 5000", 2), ("size 2000 1000", 10), ("", 19))
  with_scene("{lines}\nnest 10 10 4\nperiod day 1", () => { expect try_job(zoom).exit_code == 3 })
}

test "a mistake in the scene is reported before a picture that's too large" with scenarios {
  with_scene("nest 5 5 2", () => {
    expect try_job(100)
      == CommandResult { exit_code: 1, stderr: "trails: scene: there's no 'period' line\n" }
  })
}

test "a job with --svg is refused as any other is, and writes nothing" with scenarios {
  (lines, zoom, exit_code, words) = each(
    ("period day 10\ntones 3 9 9", 1, 1, "scene:3:"),
    ("tones 1 2 3 4 5 6 7 8 9\nperiod day 10", 1, 1, "scene:2:"),
    ("tones 5\nperiod day 10", 20, 2, "19"),
  )
  with_scene("nest 10 10 4\n{lines}", () => {
    outcome = run_command("scene out --svg --zoom {zoom}")
    expect outcome.exit_code == exit_code and outcome.stderr.contains(words)
    expect outcome.stdout == "" and read_file_bytes("out/trails.svg") is none
  })
}

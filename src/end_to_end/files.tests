// Which files a job saves, and what happens if it can't.
import server/scenarios { CommandResult, read_file_bytes, run_command }
import ../testing/commands { quiet_scene, saved, saved_svg, with_scene }

test "saves a picture of each period, and one of them all" with scenarios {
  with_scene(quiet_scene, () => {
    expect run_command("scene book/page").exit_code == 0
    for name in ["period-1", "period-2", "all"] {
      image = saved(name, folder: "book/page")
      expect (image.width, image.height) == (8, 6)
    }
  })
}

test "a run replaces its own pictures, and leaves an earlier run's others" with scenarios {
  with_scene(quiet_scene, () => {
    for name in ["period-1", "period-3", "all"] {
      scenarios.write_file("out/{name}.ppm", "earlier")
    }

    expect run_command("scene out").exit_code == 0
    expect saved("period-1").width == 8 and saved("all").width == 8
    expect scenarios.read_file("out/period-3.ppm") == "earlier"
  })
}

test "--zoom enlarges the pictures, and leaves the report alone" with scenarios {
  with_scene(quiet_scene, () => {
    expect run_command("scene big --zoom 3") == run_command("scene small")
    image = saved("all", folder: "big")
    expect (image.width, image.height) == (24, 18)
    expect run_command("scene big --zoom 0").exit_code == 2
  })
}

test "trails.svg is only saved or replaced with --svg" with scenarios {
  with_scene(quiet_scene, () => {
    expect run_command("scene out").exit_code == 0 and read_file_bytes("out/trails.svg") is none
    scenarios.write_file("out/trails.svg", "earlier")
    expect run_command("scene out").exit_code == 0
    expect scenarios.read_file("out/trails.svg") == "earlier"
    expect run_command("scene out --svg --zoom 3").exit_code == 0
    expect saved_svg().get("width") == "24"
  })
}

test "a folder that can't be made exits with 3, before any work is done" with scenarios {
  with_scene(quiet_scene, () => {
    expect run_command("scene scene/out")
      == CommandResult { exit_code: 3, stderr: "trails: \"scene/out\": it isn't a folder\n" }
  })
}

test "a picture that can't be saved exits with 3" with scenarios {
  with_scene(quiet_scene, () => {
    name = each("period-1", "period-2", "all")
    scenarios.write_file("out/{name}.ppm/in-the-way", "")
    outcome = run_command("scene out")
    expect outcome.exit_code == 3 and outcome.stderr.contains("{name}.ppm")
  })
}

test "a trails.svg that can't be saved exits with 3" with scenarios {
  with_scene(quiet_scene, () => {
    scenarios.write_file("out/trails.svg/in-the-way", "")
    outcome = run_command("scene out --svg")
    expect outcome.exit_code == 3 and outcome.stderr.contains("trails.svg")
  })
}

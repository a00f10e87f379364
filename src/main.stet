// trails SCENE FOLDER [--zoom N]
import cli
import io
import system
import ./colony { Colony }
import ./exposure { Exposure, Film }
import ./picture { Zoom }
import ./report
import ./scene { Period, Scene }
import ./scene_file

// Develops pictures of the trails that leafcutter ants lay in SCENE, saves them in FOLDER, and
// reports which leaf patches are linked to the nest.
data Options {
  scene: cli.File,
  folder: cli.File,
  zoom: Zoom = 1,  // paint the same trails N times as wide and high, for print
}

Options is cli.Cli { scene as "SCENE", folder as "FOLDER" }

// Scent takes about 90 steps to fade by half, so an exposure needn't look at every step.
const steps_per_glimpse = 8

fn run_period(edit colony: Colony, period: Period) -> Exposure {
  var exposure = Exposure.new(colony.scene.size)
  for steps_left in reverse 0..period.steps {
    colony.advance()
    if steps_left % steps_per_glimpse == 0 { exposure.glimpse(colony.ground) }
  }

  exposure
}

fn run(scene: Scene, folder: Path, zoom: Zoom) {
  io.make_folders(folder)
  var colony = Colony.new(scene), all_periods = Film.new(scene.size)
  for index, period in scene.periods {
    exposure = run_period(edit colony, period)
    all_periods.add(exposure, period.tint)

    var film = Film.new(scene.size)
    film.add(exposure, period.tint)
    io.save("{folder}/period-{index + 1}.ppm", picture.ppm(colony, period.steps, film, zoom))
    io.write_stdout(report.describe(colony, index + 1, period))
  }

  io.save("{folder}/all.ppm", picture.ppm(colony, colony.step + 1, all_periods, zoom))
}

fn report_error(exit_code: u8, message: Str) -> u8 {
  io.report(exit_code, "trails: {system.unquoted_line(message)}")
}

fn main() -> u8 {
  options = cli.read<Options>("trails") catch e { return cli.report(e) }
  text = io.read_text(options.scene.path()) catch e { return report_error(2, "{e}") }
  scene = scene_file.parse(text) catch mistake {
    place = if mistake.line is some(line) { ":{line}" } else { "" }
    return report_error(1, "{options.scene.text()}{place}: {mistake.message}")
  }

  run(scene, options.folder.path(), options.zoom) catch e { return report_error(3, "{e}") }
  0
}

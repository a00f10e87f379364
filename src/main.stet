// trails SCENE
import cli
import io
import system
import ./colony { Colony }
import ./report
import ./scene { Scene }
import ./scene_file

// Develops pictures of the trails that leafcutter ants lay in a scene.
data Options { scene: cli.File }

Options is cli.Cli { scene as "SCENE" }

fn run(scene: Scene) {
  var colony = Colony.new(scene)
  for index, period in scene.periods {
    for _ in 0..period.steps { colony.advance() }
    io.write_stdout(report.describe(colony, index + 1, period))
  }
}

fn report_error(exit_code: u8, message: Str) -> u8 {
  io.report(exit_code, "trails: {system.unquoted_line(message)}")
}

fn main() -> u8 {
  options = cli.read<Options>("trails") catch e { return cli.report(e) }
  text = io.read_text(options.scene.path()) catch e { return report_error(2, "{e}") }
  scene = scene_file.parse(text) catch mistake {
    place = if mistake.line is some(line) { ":{line}" } else { "" }
    return report_error(1, "{options.scene.text()}{place}: {mistake.message}")
  }

  run(scene) catch e { return report_error(3, "{e}") }
  0
}

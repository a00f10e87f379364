// trails SCENE
import cli
import io
import system
import ./scene_file

// Develops pictures of the trails that leafcutter ants lay in a scene.
data Options { scene: cli.File }

Options is cli.Cli { scene as "SCENE" }

fn report_error(exit_code: u8, message: Str) -> u8 {
  io.report(exit_code, "trails: {system.unquoted_line(message)}")
}

fn main() -> u8 {
  options = cli.read<Options>("trails") catch e { return cli.report(e) }
  text = io.read_text(options.scene.path()) catch e { return report_error(2, "{e}") }
  _ = scene_file.parse(text) catch mistake {
    place = if mistake.line is some(line) { ":{line}" } else { "" }
    return report_error(1, "{options.scene.text()}{place}: {mistake.message}")
  }

  0
}

// trails SCENE FOLDER [--zoom N] [--svg]
import cli
import io
import system
import ./job
import ./picture { Zoom }
import ./scene_file

// Develops pictures of the trails that leafcutter ants lay in SCENE, saves them in FOLDER, and
// reports which leaf patches are linked to the nest.
data Options {
  scene: cli.File,
  folder: cli.File,
  zoom: Zoom = 1,  // paint the same trails N times as wide and high, for print
  svg: Bool,       // also save trails.svg, with the trails as layers of ink on a clear background
}

Options is cli.Cli { scene as "SCENE", folder as "FOLDER" }

fn report_error(exit_code: u8, message: Str) -> u8 {
  claim result == exit_code

  io.report(exit_code, "trails: {system.unquoted_line(message)}")
}

fn main() -> u8 {
  // A job that's refused writes nothing.
  claim if result is 1 | 2 { job.run never called }
  claim never uses files except [io.read_text, job.run]

  options = cli.read<Options>("trails") catch e { return cli.report(e) }
  text = io.read_text(options.scene.path()) catch e { return report_error(2, "{e}") }
  scene = scene_file.parse(text) catch mistake {
    place = if mistake.line is some(line) { ":{line}" } else { "" }
    return report_error(1, "{options.scene.text()}{place}: {mistake.message}")
  }

  largest_zoom = picture.largest_zoom(scene.size)
  if options.zoom > largest_zoom {
    problem = "--zoom {options.zoom} is over the limit of {picture.max_pixels} pixels in a picture"
    return report_error(2, "{problem}, and the largest zoom that fits is {largest_zoom}")
  }

  job.run(scene, options.folder.path(), options.zoom, options.svg) catch e {
    return report_error(3, "{e}")
  }

  0
}

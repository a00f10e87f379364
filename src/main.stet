// trails SCENE FOLDER [--zoom N] [--svg]
import cli
import io
import system
import ./colony { Colony }
import ./crumbs
import ./drawing { Drawing }
import ./exposure { Exposure, Film }
import ./geometry { Pixel }
import ./ink { Ink }
import ./lasting
import ./obstacles { is_ever_free, is_on_soil }
import ./picture { Zoom }
import ./report
import ./scene { Scene, Span, Strength }
import ./scene_file

// Develops pictures of the trails that leafcutter ants lay in SCENE, saves them in FOLDER, and
// reports which leaf patches are linked to the nest.
data Options {
  scene: cli.File,
  folder: cli.File,
  zoom: Zoom = 1,  // paint the same trails N times as wide and high, for print
  svg: Bool,       // also save trails.svg, with the trails as layers of ink on a clear background
}

Options is cli.Cli { scene as "SCENE", folder as "FOLDER" }

// Scent takes about 90 steps to fade by half, so an exposure needn't look at every step.
const steps_per_glimpse = 8

fn run_period(edit colony: Colony, steps: Span) -> Exposure {
  proved require colony.step + 1 == steps.start
  claim colony.scene == old colony.scene and colony.step + 1 == steps.end

  // The exposure sees the period's last step, and every eighth one before it, back to its start.
  claim result.glimpses == steps.count().ceil_div(8)
  claim before Exposure.glimpse(exposure, _) {
    glimpses_left = steps.count().ceil_div(8) - 1 - exposure.glimpses
    Colony.advance.calls.size == steps.count() - 8 * glimpses_left
  }

  // No trail shows where a stone or water stood for the whole period, even if one was there before.
  claim every pixel: Pixel {
    if result.total_at(pixel) != 0 { is_ever_free(colony.scene, steps, pixel) }
  }

  // Nor is such a pixel inked.
  claim every pixel: Pixel, tone: Strength {
    if result.reaches(pixel, tone) { result.total_at(pixel) != 0 }
  }

  var exposure = Exposure.new(colony.scene.size)
  for steps_left in reverse 0..steps.count() {
    invariant Colony.advance.calls.size == steps.count() - steps_left
    invariant exposure.glimpses == steps.count().ceil_div(8) - steps_left.ceil_div(8)

    colony.advance()
    if steps_left % steps_per_glimpse == 0 { exposure.glimpse(colony.ground) }
  }

  exposure
}

// The ink for each of the scene's tones, from an exposure of these steps.
fn ink_period(scene: Scene, steps: Span, exposure: Exposure) -> List<Ink> {
  proved require exposure.size == scene.size
  claim result.map(ink => ink.tone) == scene.tones
  claim every ink in result {
    if scene.despeckle == 0 {
      every pixel: Pixel { ink.covers(pixel) == exposure.reaches(pixel, ink.tone) }
    } else {
      blocked = lasting.mask_throughout(scene, steps)
      ink == crumbs.cleaned(Ink.new(exposure, ink.tone), scene.despeckle, blocked)
    }
  }

  // Ink is only added where the ground was free at some step of the period.
  claim every ink in result, pixel: Pixel {
    if ink.covers(pixel) and not exposure.reaches(pixel, ink.tone) {
      is_ever_free(scene, steps, pixel)
    }
  }

  if scene.despeckle == 0 { return scene.tones.map(tone => Ink.new(exposure, tone)) }
  blocked = lasting.mask_throughout(scene, steps)
  scene.tones.map(tone => crumbs.cleaned(Ink.new(exposure, tone), scene.despeckle, blocked))
}

fn run(scene: Scene, folder: Path, zoom: Zoom, wants_svg: Bool) {
  proved require is_on_soil(scene, scene.nest.center())

  // No job that's too large is ever begun.
  proved require scene.size.width * scene.size.height <= 25_000_000 and scene.ants <= 1_000_000
  proved require (scene.size.width * zoom) * (scene.size.height * zoom) <= 200_000_000

  // Each period is reported on, in order, as its last step ends.
  claim if succeeds { report.describe.calls.size == scene.periods.size }
  claim before report.describe(colony, number, period) {
    number == report.describe.calls.size + 1
      and scene.periods.get(number - 1) == period
      and colony.scene == scene
      and colony.step + 1 == period.steps.end
  }

  // A period's picture is of its own steps, and the last picture is of them all.
  claim if succeeds { picture.ppm.calls.size == scene.periods.size + 1 }
  claim before picture.ppm(colony, steps, _, _) {
    index = picture.ppm.calls.size
    colony.scene == scene
      and colony.step + 1 == steps.end
      and steps
        == if scene.periods.get(index) is some(period) { period.steps } else { scene.all_steps() }
  }

  // With --svg, each period is inked and counted from its own exposure.
  claim before Drawing.add_ink(_, number, period, exposure, inks) {
    number == report.describe.calls.size
      and scene.periods.get(number - 1) == period
      and inks.map(ink => ink.tone) == scene.tones
      and last run_period(_, period.steps) returned exposure
      and last ink_period(scene, period.steps, exposure) returned inks
      and report.describe_ink(inks) called
  }

  // However it's cleaned, no ink lies where a stone or water stood for the whole period.
  claim before Drawing.add_ink(_, _, period, _, inks) {
    every ink in inks, pixel: Pixel {
      if ink.covers(pixel) { is_ever_free(scene, period.steps, pixel) }
    }
  }

  claim if succeeds and wants_svg { Drawing.add_ink.calls.size == scene.periods.size }

  // Without it, only the pictures are saved, and the report counts no ink.
  claim if not wants_svg {
    io.save.calls.size == picture.ppm.calls.size and report.describe_ink never called
  }

  io.make_folders(folder)
  var colony = Colony.new(scene), all_periods = Film.new(scene.size), drawing = Drawing.new()
  for index, period in scene.periods {
    invariant colony.scene == scene
    invariant colony.step + 1 == if index == 0 { 0 } else { scene.periods[index - 1].steps.end }
    invariant report.describe.calls.size == index and picture.ppm.calls.size == index

    exposure = run_period(edit colony, period.steps)
    all_periods.add(exposure, period.tint)

    var film = Film.new(scene.size)
    film.add(exposure, period.tint)
    io.save("{folder}/period-{index + 1}.ppm", picture.ppm(colony, period.steps, film, zoom))
    io.write_stdout(report.describe(colony, index + 1, period))
    if wants_svg {
      inks = ink_period(scene, period.steps, exposure)
      io.write_stdout(report.describe_ink(inks))
      drawing.add_ink(index + 1, period, exposure, inks)
      drawing.add_guides(index + 1, period, colony)
    }
  }

  io.save("{folder}/all.ppm", picture.ppm(colony, scene.all_steps(), all_periods, zoom))
  if wants_svg { io.save("{folder}/trails.svg", drawing.svg(scene, zoom)) }
}

fn report_error(exit_code: u8, message: Str) -> u8 {
  claim result == exit_code

  io.report(exit_code, "trails: {system.unquoted_line(message)}")
}

fn main() -> u8 {
  // A job that's refused writes nothing.
  claim if result is 1 | 2 { run never called }
  claim never uses files except [io.read_text, run]

  options = cli.read<Options>("trails") catch e { return cli.report(e) }
  text = io.read_text(options.scene.path()) catch e { return report_error(2, "{e}") }
  scene = scene_file.parse(text) catch mistake {
    place = if mistake.line is some(line) { ":{line}" } else { "" }
    return report_error(1, "{options.scene.text()}{place}: {mistake.message}")
  }

  largest_zoom = picture.largest_zoom(scene.size)
  if options.zoom > largest_zoom {
    problem = "--zoom {options.zoom} is over the limit of {picture.max_pixels} pixels in a picture"
    return report_error(2, "{problem}, and the largest zoom that fits is {largest_zoom}")
  }

  run(scene, options.folder.path(), options.zoom, options.svg) catch e {
    return report_error(3, "{e}")
  }

  0
}

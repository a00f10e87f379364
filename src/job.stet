// Runs a scene's periods in order, saves what each one makes, and prints its report.
import io
import ./colony { Colony }
import ./drawing { Drawing }
import ./exposing { run_period }
import ./exposure { Film }
import ./findings { survey }
import ./geometry { Pixel }
import ./inking { ink_period }
import ./obstacles { is_ever_free, is_off_stones }
import ./picture { Zoom }
import ./report
import ./scene { Scene }

pub fn run(scene: Scene, folder: Path, zoom: Zoom, wants_svg: Bool) {
  proved require is_off_stones(scene, scene.nest.center())

  // No job that's too large is ever begun.
  proved require scene.size.width * scene.size.height <= 25_000_000 and scene.ants <= 1_000_000
  proved require (scene.size.width * zoom) * (scene.size.height * zoom) <= 200_000_000

  // Each period is reported on, in order, as its last step ends.
  claim if succeeds { report.describe.calls.size == scene.periods.size }
  claim before report.describe(colony, number, period, findings) {
    number == report.describe.calls.size + 1
      and scene.periods.get(number - 1) == period
      and colony.scene == scene
      and colony.step + 1 == period.steps.end
      and last survey(colony) returned findings
  }

  // The guides have the chains that were reported.
  claim before Drawing.add_guides(_, number, period, _, findings) {
    last report.describe(_, number, period, findings) returned _
  }

  // A period's picture is of its own steps, and the last picture is of them all.
  claim if succeeds { picture.ppm.calls.size == scene.periods.size + 1 }
  claim before picture.ppm(colony, steps, _, _) {
    index = picture.ppm.calls.size
    colony.scene == scene
      and colony.step + 1 == steps.end
      and steps
        == if scene.periods.get(index) is some(period) { period.steps } else { scene.all_steps() }
  }

  // With --svg, each period is inked and counted from its own exposure.
  claim before Drawing.add_ink(_, number, period, exposure, inks) {
    number == report.describe.calls.size
      and scene.periods.get(number - 1) == period
      and inks.map(ink => ink.tone) == scene.tones
      and last run_period(_, period.steps) returned exposure
      and last ink_period(scene, period.steps, exposure) returned inks
      and report.describe_ink(inks) called
  }

  // However it's cleaned, no ink lies where a stone or water stood for the whole period.
  claim before Drawing.add_ink(_, _, period, _, inks) {
    every ink in inks, pixel: Pixel {
      if ink.covers(pixel) { is_ever_free(scene, period.steps, pixel) }
    }
  }

  claim if succeeds and wants_svg { Drawing.add_ink.calls.size == scene.periods.size }

  // Without it, only the pictures are saved, and the report counts no ink.
  claim if not wants_svg {
    io.save.calls.size == picture.ppm.calls.size and report.describe_ink never called
  }

  io.make_folders(folder)
  var colony = Colony.new(scene), all_periods = Film.new(scene.size), drawing = Drawing.new()
  for index, period in scene.periods {
    invariant colony.step + 1 == if index == 0 { 0 } else { scene.periods[index - 1].steps.end }
    invariant report.describe.calls.size == index and picture.ppm.calls.size == index

    exposure = run_period(edit colony, period.steps)
    all_periods.add(exposure, period.tint)

    var film = Film.new(scene.size)
    film.add(exposure, period.tint)
    io.save("{folder}/period-{index + 1}.ppm", picture.ppm(colony, period.steps, film, zoom))
    findings = survey(colony)
    io.write_stdout(report.describe(colony, index + 1, period, findings))
    if wants_svg {
      inks = ink_period(scene, period.steps, exposure)
      io.write_stdout(report.describe_ink(inks))
      drawing.add_ink(index + 1, period, exposure, inks)
      drawing.add_guides(index + 1, period, scene, findings)
    }
  }

  io.save("{folder}/all.ppm", picture.ppm(colony, scene.all_steps(), all_periods, zoom))
  if wants_svg { io.save("{folder}/trails.svg", drawing.svg(scene, zoom)) }
}

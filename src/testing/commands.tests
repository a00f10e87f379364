// Runs the real main on a simulated machine, and reads back what it saved and printed. The scenes
// here are the ones that several files of tests use.
import server/scenarios { CommandResult, read_file_bytes }
import ../main
import ./ppm_reader { Ppm }
import ./svg_reader { Element }

// Nothing happens in this scene, so it runs at once.
pub const quiet_scene =
  "size 8 6\nants 0\nnest 1 1 1\npatch oak 6 4 1 7\nperiod dry 3\nperiod wet 2"

// Each puddle stands for just one period, and the last stands for none of them.
pub const three_puddles = """
  size 50 10
  ants 0
  nest 0 0 1
  puddle 10 5 3 from 0 to 2
  puddle 20 5 3 from 2 to 5
  puddle 30 5 3 from 5 to 9
  puddle 40 5 3 from 9
  period first 2
  period second 3
  period third 4
  """

// The length of a short period.
pub type Steps = Int where 1 <= it <= 40

// Runs a test's commands on a machine where the file "scene" has this text.
pub fn with_scene(text: Str, commands: fn()) {
  scenarios.run(main.main, autostart: false, files: [("scene", text)], commands)
}

pub fn saved(name: Str, folder: Str = "out") -> Ppm {
  Ppm.read(read_file_bytes("{folder}/{name}.ppm") else panic("{name} wasn't saved"))
}

pub fn saved_svg() -> Element {
  Element.read(scenarios.read_file("out/trails.svg") else panic("trails.svg wasn't saved"))
}

// Each period's line of the report that counts its inked pixels.
pub fn ink_lines(outcome: CommandResult) -> List<Str> {
  outcome.stdout.lines().filter(line => line.contains("Inked"))
}

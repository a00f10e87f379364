import ./findings { survey }
import ./ground { footprint }
import ./scene_file
import ./testing/colonies { colony_in }
import ./testing/plain_links { shortest_chain }

// The report after each period of the scene.
fn reports_of(text: Str) -> List<Text> {
  scene = scene_file.parse(text)
  var colony = Colony.new(scene), reports = List<Text>()
  for index, period in scene.periods {
    for _ in 0..period.steps.count() { colony.advance() }
    reports.push(describe(colony, index + 1, period, survey(colony)))
  }

  reports
}

const strip = "size 60 20\nants 150\nnest 8 10 3\npatch oak 50 10 4 9000\n"

test "a puddle across the trail breaks the link, and it forms again after the puddle dries" {
  reports = reports_of(
    strip + "puddle 30 10 11 from 600 to 601\nperiod dry 600\nperiod wet 1\nperiod after 200"
  )
  expect reports.map(report => report.contains("oak: linked by a chain")) == [true, false, true]
  expect reports.map(report => report.contains("oak: not linked")) == [false, true, false]
  expect reports.map(report => report.contains("Waiting for the water")) == [false, true, false]
}

test "a trail that's weaker than the scene asks for isn't a link" {
  expect reports_of(strip + "strong 500\nperiod dry 600")[0].contains("oak: not linked")
}

test "each period's report gives its steps, its color and each patch" {
  reports = reports_of(strip + "puddle 8 10 2 from 0\nperiod dry 5\nperiod wet 2 red")
  expect reports[1] == """
    Period 2, wet (steps 5 to 6, #ff0000)
      oak: not linked. Pieces: 9000 at the patch, 0 carried, 0 in the nest.
      Waiting for the water to dry: 150 ants.

    """
}

expect describe_patch(41, Tally { at_patch: 1, carried: 2, in_nest: 3 })
  == "linked by a chain of 41 pixels. Pieces: 1 at the patch, 2 carried, 3 in the nest."

// The report's lines about the patches, worked out from the scent and the loads themselves.
fn plain_lines(colony: Colony) -> List<Text> {
  (scene, harvest) = (colony.scene, colony.harvest)
  is_strong = colony.ground.scent.map(row => row.map(scent => scent >= scene.strong * footprint))
  List.filled_by(scene.patches.size, index => {
    patch = scene.patches[index]
    link = match shortest_chain(is_strong, patch.area, scene.nest) {
      none => "not linked"
      some(1) => "linked by a chain of 1 pixel"
      some(size) => "linked by a chain of {size} pixels"
    }

    carried = harvest.loads.count(load => load == index)
    counts = "{harvest.at_patch[index]} at the patch, {carried} carried, {harvest.in_nest[index]}"
    "  {patch.name}: {link}. Pieces: {counts} in the nest."
  })
}

// The elm touches the nest, and the fir is under a stone.
const grove = """
  size 40 20
  ants 100
  nest 8 10 3
  patch oak 34 4 3 900
  patch fir 20 18 1 50
  patch ash 32 16 3 20
  patch elm 4 10 1 5
  stone 20 18 2
  """

test "each patch's line has its own name, link and counts" (seed: u16, strength: u8) {
  var colony = colony_in("{grove}\nseed {seed}\nstrong {1 + strength % 12}")
  for step in 1..=400 {
    colony.advance()
    if step % 100 == 0 {
      expect describe(colony, 1, colony.scene.periods[0], survey(colony)).lines()[1..].join("\n")
        == plain_lines(colony).join("\n")
    }
  }

  expect colony.harvest.loads.has(0) and colony.harvest.in_nest[0] > 0
}

test "even one ant that's waiting is reported" {
  reports =
    reports_of("size 9 9\nants 1\nnest 4 4 1\npuddle 4 4 1 from 0 to 1\nperiod wet 1\nperiod dry 1")
  expect reports.map(report => report.lines()[1..].join(""))
    == ["  Waiting for the water to dry: 1 ant.", ""]
}

test "thousands of waiting ants are counted in plain digits" {
  reports = reports_of("""
    size 300 200
    ants 2000
    nest 150 100 16
    patch far 270 40 12 5000
    puddle 150 100 2 from 0
    period day 600
    """)
  expect reports[0] == """
    Period 1, day (steps 0 to 599, #ffa62b)
      far: not linked. Pieces: 5000 at the patch, 0 carried, 0 in the nest.
      Waiting for the water to dry: 2000 ants.

    """
}

test "a finding's numbers are in plain digits, however large they are" (size: Size, pieces: Tally) {
  line = describe_patch(size, pieces)
  expect line.words().filter_map(word => word.to_int())
    == [size, pieces.at_patch, pieces.carried, pieces.in_nest]
  expect line.contains(if size == 1 { " pixel." } else { " pixels." })
}

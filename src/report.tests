import ./scene_file

// The report after each period of the scene.
fn reports_of(text: Str) -> List<Text> {
  scene = scene_file.parse(text)
  var colony = Colony.new(scene), reports = List<Text>()
  for index, period in scene.periods {
    for _ in 0..period.steps { colony.advance() }
    reports.push(describe(colony, index + 1, period))
  }

  reports
}

const strip = "size 60 20\nants 150\nnest 8 10 3\npatch oak 50 10 4 9000\n"

test "a puddle across the trail breaks the link, and it forms again after the puddle dries" {
  reports = reports_of(
    strip + "puddle 30 10 11 from 600 to 601\nperiod dry 600\nperiod wet 1\nperiod after 200"
  )
  expect reports.map(report => report.contains("oak: linked by a chain")) == [true, false, true]
  expect reports.map(report => report.contains("oak: not linked")) == [false, true, false]
  expect reports.map(report => report.contains("Waiting for the water")) == [false, true, false]
}

test "a trail that's weaker than the scene asks for isn't a link" {
  expect reports_of(strip + "strong 500\nperiod dry 600")[0].contains("oak: not linked")
}

test "each period's report gives its steps, its color and each patch" {
  reports = reports_of(strip + "puddle 8 10 2 from 0\nperiod dry 5\nperiod wet 2 red")
  expect reports[1] == """
    Period 2, wet (steps 5 to 6, #ff0000)
      oak: not linked. Pieces: 9000 at the patch, 0 carried, 0 in the nest.
      Waiting for the water to dry: 150 ants.

    """
}

expect describe_finding(Finding {
  chain: 41,
  pieces: Tally { at_patch: 1, carried: 2, in_nest: 3 },
}) == "linked by a chain of 41 pixels. Pieces: 1 at the patch, 2 carried, 3 in the nest."

import ./geometry { Disc }

fn harvest_of(pieces: [Count], ants: Count) -> Harvest {
  area = Disc { x: 0, y: 0, radius: 1 }
  Harvest.new(pieces.map(count => Patch { name: "oak", area, pieces: count }), ants)
}

test "a piece goes from its patch to an ant to the nest" {
  var harvest = harvest_of([5, 7], 2)
  harvest.cut(0, 1)
  expect harvest.tally(1) == Tally { at_patch: 6, carried: 1, in_nest: 0 }
  harvest.deliver(0)
  expect harvest.tally(1) == Tally { at_patch: 6, carried: 0, in_nest: 1 }
  expect harvest.tally(0) == Tally { at_patch: 5, carried: 0, in_nest: 0 }
}

test "only one of two ants gets the last piece" {
  var harvest = harvest_of([1], 2)
  for ant in 0..2 { harvest.cut(ant, 0) }
  for ant in 0..2 { harvest.deliver(ant) }
  expect harvest.tally(0) == Tally { at_patch: 0, carried: 0, in_nest: 1 }
}

test "an ant carries one piece at a time" {
  var harvest = harvest_of([3, 3], 1)
  harvest.cut(0, 0)
  harvest.cut(0, 1)
  expect harvest.at_patch == [2, 3]
}

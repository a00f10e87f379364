import ./obstacles
import ./scene_file

const meadow =
  scene_file.parse("size 200 20\nnest 10 10 3\npatch oak 150 10 5 9\nstone 162 10 2\nperiod all 1")

// What an ant at this x decides in step 100.
fn decide(errand: Errand, x: Int, load: Size? = none, left: Count = 9, seed: Int = 0) -> Errand? {
  var rng = random.new(seed)
  at = Pixel { x, y: 10 }
  ground = Ground.new(meadow.size, obstacles.mask_at(meadow, 100))
  errand.next(
    Situation { scene: meadow, ground, step: 100, at, load, pieces_left: [left] },
    edit rng,
  )
}

test "a resting ant comes out to scout when its time comes" {
  expect decide(:resting(101), 10) is none
  expect decide(:resting(100), 10) is some(:scouting(_, _))
}

test "a scout makes for leaves that it sees, but not for a bare patch" {
  scouting: Errand = :scouting(Pixel { x: 190, y: 10 }, 500)
  expect decide(scouting, 100) is none
  expect decide(scouting, 130) is some(:fetching(0, _))
  expect decide(scouting, 130, left: 0) is none
}

test "a scout doesn't see leaves past a stone" {
  scouting: Errand = :scouting(Pixel { x: 190, y: 10 }, 500)
  expect decide(scouting, 158) is some(:fetching(0, _))
  expect decide(scouting, 166) is none
}

test "an ant turns home with a piece, from a bare patch, at its spot, or when it gives up" {
  expect decide(:fetching(0, 500), 150, load: 0) == Errand.returning(0)
  expect decide(:fetching(0, 500), 150, left: 0) == Errand.returning(none)
  expect decide(:scouting(Pixel { x: 60, y: 10 }, 500), 58) == Errand.returning(none)
  expect decide(:fetching(0, 100), 60) == Errand.returning(none)
}

test "an ant doesn't know from afar that its patch is bare" {
  expect decide(:fetching(0, 500), 60, left: 0) is none
}

test "back at the nest, most ants return to the patch that they found, and some scout" {
  seeds = List.filled_by(100, seed => seed)
  expect 60
    < seeds.count(seed => decide(:returning(0), 10, seed: seed) is some(:fetching(0, _)))
    < 90
  expect decide(:returning(none), 10) is some(:scouting(_, _))
  expect decide(:returning(0), 20) is none
}

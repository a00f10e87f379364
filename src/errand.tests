import ./colony { Colony }
import ./testing/colonies { colony_in }

const meadow = "size 200 20\nants 0\nnest 10 10 3\npatch oak 150 10 5 9\nstone 162 10 2\n"

// What an ant with no load knows at this x of the middle row, in step 100.
fn situation_in(colony: Colony, x: Int) -> Situation {
  Situation {
    scene: colony.scene,
    ground: colony.ground,
    step: 100,
    at: Pixel { x, y: 10 },
    load: none,
    pieces_left: colony.harvest.at_patch,
    has_met_dead_end: false,
  }
}

// What an ant at this x of the meadow decides.
fn decide(
  errand: Errand,
  x: Int,
  load: Size? = none,
  left: Count = 9,
  seed: Int = 0,
  has_met_dead_end: Bool = false,
) -> Errand? {
  var rng = random.new(seed), current = copy errand
  colony = colony_in(meadow)
  pieces_left: List<Count> = [left]
  now = Situation { ..situation_in(colony, x), load, pieces_left, has_met_dead_end }
  current.look_around(now)
  current.next(now, edit rng)
}

fn by_step(steps: Int) -> Deadline { Deadline { start: 0, steps } }

fn scouting_to(x: Int, taste: u64 = 0) -> Errand {
  :scouting(Pixel { x, y: 10 }, by_step(500), Choice { taste })
}

// Walks a scout from the nest toward its spot, in the meadow with one more line. Returns the x at
// which it goes for a patch, and which patch that is.
fn first_fetch(line: Str, spot: Int, taste: u64) -> (Int, Size)? {
  var rng = random.new(0), errand = scouting_to(spot, taste)
  colony = colony_in(meadow + line)
  for x in 10..=spot {
    now = situation_in(colony, x)
    errand.look_around(now)
    if errand.next(now, edit rng) is some(:fetching(patch, _)) { return (x, patch) }
  }

  none
}

test "a resting ant comes out to scout when its time comes" {
  expect decide(:resting(101), 10) is none
  expect decide(:resting(100), 10) is some(:scouting(_, _, _))
}

test "a scout makes for leaves that it sees, but not for a bare patch" {
  scouting = scouting_to(190)
  expect decide(scouting, 100) is none
  expect decide(scouting, 130) is some(:fetching(0, _))
  expect decide(scouting, 130, left: 0) is none
}

test "a scout doesn't see leaves past a stone" {
  scouting = scouting_to(190)
  expect decide(scouting, 158) is some(:fetching(0, _))
  expect decide(scouting, 166) is none
}

test "an ant turns home with a piece, from a bare patch, at its spot, or when it gives up" {
  expect decide(:fetching(0, by_step(500)), 150, load: 0) == Errand.returning(0)
  expect decide(:fetching(0, by_step(500)), 150, left: 0) == Errand.returning(none)
  expect decide(scouting_to(60), 58) == Errand.returning(none)
  expect decide(:fetching(0, by_step(100)), 60) == Errand.returning(none)
}

test "a scout allows two steps for each pixel, and an ant that makes for leaves four, plus 200" {
  some(:scouting(spot, deadline, _)) = decide(:resting(100), 10) else panic("its time has come")
  expect deadline == Deadline { start: 100, steps: 2 * ((spot.x - 10).abs() + (spot.y - 10).abs()) }
  expect decide(scouting_to(190), 130) == Errand.fetching(0, Deadline { start: 100, steps: 280 })
}

test "an ant that has met a dead end goes on three times as long, and no longer" {
  (steps, has_met_dead_end, turns_back) =
    each((91, false, false), (90, false, true), (31, true, false), (30, true, true))
  deadline = Deadline { start: 10, steps }
  spot = Pixel { x: 190, y: 10 }
  errand = each(Errand.fetching(0, deadline), Errand.scouting(spot, deadline, Choice { taste: 0 }))
  expect decide(errand, 60, has_met_dead_end: has_met_dead_end)
    == if turns_back { Errand.returning(none) } else { none }
}

test "an ant doesn't know from afar that its patch is bare" {
  expect decide(:fetching(0, by_step(500)), 60, left: 0) is none
}

test "back at the nest, most ants return to the patch that they found, and some scout" {
  seeds = List.filled_by(100, seed => seed)
  expect 60
    < seeds.count(seed => decide(:returning(0), 10, seed: seed) is some(:fetching(0, _)))
    < 90
  expect decide(:returning(none), 10) is some(:scouting(_, _, _))
  expect decide(:returning(0), 20) is none
}

test "a scout walks on to its spot before it goes for leaves beside the nest" (taste: u64) {
  expect first_fetch("patch fern 30 10 5 9", 100, taste) == (94, 1)
}

test "a scout turns aside at once if there are no other leaves ahead" (taste: u64) {
  expect first_fetch("patch fern 90 10 5 9", 100, taste) == (60, 1)
  expect first_fetch("patch bare 190 10 5 0", 190, taste) == (120, 0)
}

test "scouts that pass two patches choose either, and the further one more often" {
  choices = List.filled_by(100, taste => first_fetch("patch fern 90 10 5 9", 150, u64(taste)))
  expect choices.all(choice => choice is not none)
  expect 55 < choices.count(choice => choice is some((_, 0))) < 85
}

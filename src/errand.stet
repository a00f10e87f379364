// What an ant is out to do: scout, fetch from a patch that it knows, or go home.
import random { Rng }
import ./geometry { Disc, Pixel }
import ./ground { Ground }
import ./scene { Count, Scene }

// Ants first come out over this many steps, so that they don't travel as one wave.
const longest_wait = 500

// The chance that an ant goes back to the patch that it has just cut from, and doesn't scout.
const loyalty = 0.75

// A scout turns back when it's this close to the spot that it set out for.
const close_enough = 6

// A scout sees leaves from this far outside their circle.
const sight = 25

// A patch is beside the nest if the gap between their circles is no more than this.
const doorstep = 50

// How long an ant allows before it turns back, for each pixel across and down to its goal. One that
// knows of leaves allows for a long way around. README.md gives these and the next as rules.
const scouting_steps_per_pixel = 2
const fetching_steps_per_pixel = 4
const spare_fetching_steps = 200

// An ant that has met a dead end allows this many times as long to get where it's going. The way
// along a wall is slow, and it may try the wrong end first. More would keep scouts from open ground
// for longer if the wall has no gap.
const detour_patience = 3

pub type Errand =
  | resting(until: Int)
  | scouting(spot: Pixel, deadline: Deadline, choice: Choice)
  | fetching(patch: Size, deadline: Deadline)
  | returning(found: Size?)

// When an ant turns back, wherever it is. It set out at `start`, and allows `steps` on open ground.
pub type Deadline { start: Int, steps: Int }

// The patch that a scout likes best of those that it has seen on this trip. `taste` is a seed.
pub type Choice { taste: u64, favorite: Size? = none }

// What an ant knows as it thinks about its errand.
pub data Situation {
  scene: read Scene,
  ground: read Ground,
  step: Int,
  at: Pixel,
  load: Size?,             // the patch whose piece it carries
  pieces_left: [Count],    // at each patch
  has_met_dead_end: Bool,  // on this errand
}

fn Deadline.has_passed(self, now: Situation) -> Bool {
  now.step - @start >= if now.has_met_dead_end { detour_patience * @steps } else { @steps }
}

pub fn Errand.first(edit rng: Rng) -> Errand { :resting(rng.below(longest_wait)) }

pub fn Errand.goal(self, scene: Scene) -> Pixel {
  match self {
    :scouting(spot, _, _) => spot
    :fetching(patch, _) => scene.patches[patch].area.center()
    :resting(_) | :returning(_) => scene.nest.center()
  }
}

// A scout takes note of the leaves that it sees. `next` decides when it goes for them.
pub fn Errand.look_around(edit self, now: Situation) {
  if edit self is :scouting(_, _, choice) { choice.reconsider(now) }
}

// Returns the errand to change to, or none to go on with this one.
pub fn Errand.next(self, now: Situation, edit rng: Rng) -> Errand? {
  if now.load is some(patch) {
    return if self is :returning(some(_)) { none } else { :returning(patch) }
  }

  match self {
    :resting(until) => if now.step >= until { scout(now, edit rng) } else { none }
    :scouting(spot, deadline, choice) => {
      is_there = (spot.point() - now.at.point()).length() <= close_enough
      is_over = is_there or deadline.has_passed(now)
      if choice.favorite is some(patch) and (is_over or may_turn_aside(now, spot, patch)) {
        return fetch(now, patch)
      }

      if is_over { :returning(none) } else { none }
    }
    :fetching(patch, deadline) => {
      is_bare = now.pieces_left[patch] == 0 and now.scene.patches[patch].area.contains(now.at)
      if is_bare or deadline.has_passed(now) { :returning(none) } else { none }
    }
    :returning(found) => {
      if not now.scene.nest.contains(now.at) { return none }
      if found is some(patch) and rng.chance(loyalty) { return fetch(now, patch) }
      scout(now, edit rng)
    }
  }
}

fn scout(now: Situation, edit rng: Rng) -> Errand {
  spot = Pixel { x: rng.below(now.scene.size.width), y: rng.below(now.scene.size.height) }
  steps = scouting_steps_per_pixel * rough_distance(now.at, spot)
  :scouting(spot, Deadline { start: now.step, steps }, Choice { taste: rng.next() })
}

fn fetch(now: Situation, patch: Size) -> Errand {
  distance = rough_distance(now.at, now.scene.patches[patch].area.center())
  steps = fetching_steps_per_pixel * distance + spare_fetching_steps
  :fetching(patch, Deadline { start: now.step, steps })
}

// Whether a scout goes for this patch without walking on to its spot. It never does for one beside
// the nest, which would stop every scout, nor while there are other leaves ahead of it.
fn may_turn_aside(now: Situation, spot: Pixel, favorite: Size) -> Bool {
  (area, nest) = (now.scene.patches[favorite].area, now.scene.nest)
  if is_within(nest.radius + doorstep, area, nest.center()) { return false }
  for index, patch in now.scene.patches {
    is_ahead = distance_squared(patch.area.center(), spot) < distance_squared(now.at, spot)
    if is_ahead and index != favorite and now.pieces_left[index] > 0 { return false }
  }

  true
}

fn Choice.reconsider(edit self, now: Situation) {
  for index, patch in now.scene.patches {
    if now.pieces_left[index] == 0 or not is_within(sight, patch.area, now.at) { continue }
    if @favorite is some(favorite) and @appeal(now.scene, index) <= @appeal(now.scene, favorite) {
      continue
    }

    // Stones and water hide leaves. A patch that's out of reach never runs out, so if it could be
    // seen, it would waste scouts' trips for good.
    if now.ground.has_straight_way(now.at, patch.area) { @favorite = index }
  }
}

// A random number that stays the same for a whole trip. It tends to be higher for a patch that's
// further from the nest, to make up for the many scouts that pass a near one.
fn Choice.appeal(self, scene: Scene, patch: Size) -> F64 {
  var rng = random.stream(@taste, patch)
  rng.float() * F64(sight + rough_distance(scene.nest.center(), scene.patches[patch].area.center()))
}

// Whether the pixel is no more than `margin` outside the disc.
fn is_within(margin: Int, area: Disc, pixel: Pixel) -> Bool {
  distance_squared(pixel, area.center()) <= F32((area.radius + margin).pow(2))
}

fn distance_squared(from: Pixel, to: Pixel) -> F32 { (to.point() - from.point()).length_squared() }

fn rough_distance(from: Pixel, to: Pixel) -> Int { (to.x - from.x).abs() + (to.y - from.y).abs() }

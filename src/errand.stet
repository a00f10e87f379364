// What an ant is out to do: scout, fetch from a patch that it knows, or go home.
import random { Rng }
import ./geometry { Disc, Pixel }
import ./ground { Ground }
import ./scene { Count, Scene }

// Ants first come out over this many steps, so that they don't travel as one wave.
const longest_wait = 500

// The chance that an ant goes back to the patch that it has just cut from, and doesn't scout.
const loyalty = 0.75

// A scout turns back when it's this close to the spot that it set out for.
const close_enough = 6

// A scout sees leaves from this far outside their circle.
const sight = 25

// Each `gives_up` is the step at which the ant turns for home, wherever it is.
pub type Errand =
  | resting(until: Int)
  | scouting(spot: Pixel, gives_up: Int)
  | fetching(patch: Size, gives_up: Int)
  | returning(found: Size?)

// What an ant knows as it thinks about its errand.
pub data Situation {
  scene: read Scene,
  ground: read Ground,
  step: Int,
  at: Pixel,
  load: Size?,           // the patch whose piece it carries
  pieces_left: [Count],  // at each patch
}

pub fn Errand.first(edit rng: Rng) -> Errand { :resting(rng.below(longest_wait)) }

pub fn Errand.goal(self, scene: Scene) -> Pixel {
  match self {
    :scouting(spot, _) => spot
    :fetching(patch, _) => scene.patches[patch].area.center()
    :resting(_) | :returning(_) => scene.nest.center()
  }
}

// Returns the errand to change to, or none to go on with this one.
pub fn Errand.next(self, now: Situation, edit rng: Rng) -> Errand? {
  if now.load is some(patch) {
    return if self is :returning(some(_)) { none } else { :returning(patch) }
  }

  match self {
    :resting(until) => if now.step >= until { scout(now, edit rng) } else { none }
    :scouting(spot, gives_up) => {
      if patch_in_sight(now) is some(patch) { return fetch(now, patch) }
      is_there = (spot.point() - now.at.point()).length() <= close_enough
      if is_there or now.step >= gives_up { :returning(none) } else { none }
    }
    :fetching(patch, gives_up) => {
      is_bare = now.pieces_left[patch] == 0 and now.scene.patches[patch].area.covers(now.at)
      if is_bare or now.step >= gives_up { :returning(none) } else { none }
    }
    :returning(found) => {
      if not now.scene.nest.covers(now.at) { return none }
      if found is some(patch) and rng.chance(loyalty) { return fetch(now, patch) }
      scout(now, edit rng)
    }
  }
}

fn scout(now: Situation, edit rng: Rng) -> Errand {
  spot = Pixel { x: rng.below(now.scene.size.width), y: rng.below(now.scene.size.height) }
  :scouting(spot, now.step + 2 * rough_distance(now.at, spot))
}

// An ant that knows of leaves allows for a long way around.
fn fetch(now: Situation, patch: Size) -> Errand {
  distance = rough_distance(now.at, now.scene.patches[patch].area.center())
  :fetching(patch, now.step + 4 * distance + 200)
}

fn patch_in_sight(now: Situation) -> Size? {
  for index, patch in now.scene.patches {
    if now.pieces_left[index] > 0 and is_in_sight(patch.area, now.at, now.ground) { return index }
  }

  none
}

// Stones and water hide leaves. A patch that's out of reach never runs out, so if it could be seen,
// it would turn every passing scout aside for good.
fn is_in_sight(area: Disc, from: Pixel, ground: Ground) -> Bool {
  (area.center().point() - from.point()).length_squared() <= F32((area.radius + sight).pow(2))
    and ground.has_straight_way(from, area)
}

fn rough_distance(from: Pixel, to: Pixel) -> Int { (to.x - from.x).abs() + (to.y - from.y).abs() }

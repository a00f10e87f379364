// How one ant decides where to go. It only proposes a pixel, and the colony checks the way there,
// so nothing in this file can put an ant on a stone.
//
// An ant has a rough sense of where its goal lies, but prefers scent and easy going to the straight
// line. Ants with nearby goals therefore share a path for as long as it serves, and trails branch.
import math { tau }
import random { Rng }
import shading { Vec2, direction, exp, noise, vec2 }
import ./geometry { Extent, Pixel }
import ./ground { Ground, footprint }

// The feelers reach this many pixels: one straight ahead, and one half a radian to each side.
const feeler_length: F32 = 4.5
const feeler_angle = direction(0.5)

// Amounts of scent, in footprints: how much bare ground is worth, and where more stops mattering.
const bare_appeal: F32 = 0.3
const overwhelming: F32 = 30

// What turns an ant in one step, in radians at most.
const sniff_turn: F32 = 1.2
const goal_turn: F32 = 0.03
const random_turn: F32 = 0.15
const bump_turn: F32 = 0.6

// Close to its goal an ant turns to it sharply, or it would circle a small nest forever. That turn
// is halved at the distance whose square is `last_steps_area`.
const last_steps_turn: F32 = 3
const last_steps_area: F32 = 12

// An ant ignores scent in a direction whose cosine with its goal's is below minus this.
const detour_tolerance: F32 = 0.45

// An ant is in a dead end if it bumps into something after this many steps with no progress. It
// then follows the obstacle's edge until it's closer to its goal, or can't find the edge any more.
const stall_steps = 12
const progress: F32 = 2  // in pixels
const edge_turn: F32 = 0.2
const edge_search_steps = 40

// An edge may never lead any closer, if the ant has strayed to another obstacle or the water that
// it set out along has dried. So it also leaves an edge once it has turned this far, in radians.
const edge_turn_limit: F32 = 2 * tau

// How easy each pixel is to walk on, by row. Uneven footing makes trails wander like veins.
pub type Footing = List<List<F32>>

pub fn uneven_footing(size: Extent, edit rng: Rng) -> Footing {
  (across, down) = rng.float32_pair()
  corner = vec2(across, down) * 1000
  List.filled_by(
    size.height,
    y => List.filled_by(
      size.width,
      x => exp(2.6 * (noise(corner + Pixel { x, y }.point() / 10) - 0.5)),
    ),
  )
}

pub type Ant {
  rng: Rng,
  offset: Vec2 = Vec2.zero(),  // from the center of the pixel that it stands on
  heading: Vec2 = vec2(1, 0),  // of length 1
  goal: Vec2 = Vec2.zero(),
  keenness: F32,     // how much it cares for scent, up to 1
  side: F32,         // 1 if it turns clockwise when it bumps into an obstacle, or else -1
  closest: F32 = 0,  // its distance from the goal when it last made progress
  way: Way = :free(0),
  pub readonly has_met_dead_end: Bool = false,  // on the way to this goal
}

type Way = free(steps_since_progress: Int) | along_edge(steps_since_bump: Int, turned: F32)

fn Way.leads_nowhere(self) -> Bool {
  self is :along_edge(steps, turned)
    and (steps == edge_search_steps or turned.abs() > edge_turn_limit)
}

pub fn Ant.new(take rng: Rng) -> Ant {
  (keenness, side) = rng.float32_pair()
  Ant { rng, keenness: 0.5 + keenness / 2, side: if side < 0.5 { 1 } else { -1 } }
}

// Turns to face a new goal.
pub fn Ant.head_for(edit self, at: Pixel, goal: Pixel) {
  @goal = goal.point()
  @has_met_dead_end = false
  @heading = (@goal - at.point()).normalize() else @heading
  @start_afresh(at)
}

fn Ant.start_afresh(edit self, at: Pixel) {
  @closest = @distance_to_goal(at)
  @way = :free(0)
}

fn Ant.distance_to_goal(self, at: Pixel) -> F32 { (@goal - at.point()).length() }

// Sniffs, turns, and returns the pixel that a step ahead would reach, which may be the same one.
pub fn Ant.choose_step(edit self, at: Pixel, ground: Ground, footing: Footing) -> Pixel {
  claim -1 <= result.x - at.x <= 1 and -1 <= result.y - at.y <= 1

  if @distance_to_goal(at) <= @closest - progress or @way.leads_nowhere() { @start_afresh(at) }

  match @way {
    :free(steps) => {
      @way = :free(steps + 1)
      @follow_scent(at, ground, footing)
    }
    :along_edge(steps, turned) => {
      @way = :along_edge(steps + 1, turned)
      if steps > 0 { @turn(-@side * edge_turn) }
    }
  }

  reached = @offset + @heading
  Pixel { x: at.x + crossing(reached.x), y: at.y + crossing(reached.y) }
}

fn Ant.follow_scent(edit self, at: Pixel, ground: Ground, footing: Footing) {
  to_goal = @goal - at.point()
  bearing = to_goal.normalize_or_zero()
  pull = goal_turn + last_steps_turn / (1 + to_goal.length_squared() / last_steps_area)
  left =
    @sniff(at, rotate(@heading, vec2(feeler_angle.x, -feeler_angle.y)), bearing, ground, footing)
  ahead = @sniff(at, @heading, bearing, ground, footing)
  right = @sniff(at, rotate(@heading, feeler_angle), bearing, ground, footing)
  (first, second) = @rng.float32_pair()

  @turn(
    sniff_turn * (right - left) / (left + ahead + right + 0.001)
      + pull * turn_toward(@heading, bearing)
      + random_turn * (first - second)
  )
}

// The step that the ant chose was taken.
pub fn Ant.stepped(edit self) {
  reached = @offset + @heading
  @offset = reached.map(each => each - F32(crossing(each)))
}

// The step that the ant chose was blocked, by an obstacle or by the picture's border.
pub fn Ant.bumped(edit self, at: Pixel, is_border: Bool) {
  match @way {
    :free(steps) => if steps > stall_steps and not is_border {
      @closest = @distance_to_goal(at)
      @way = :along_edge(0, 0)
      @has_met_dead_end = true
    }
    // There's no way around on this side, so it will try the other.
    :along_edge(_, _) if is_border => {
      @side = -@side
      @start_afresh(at)
    }
    :along_edge(_, turned) => @way = :along_edge(0, turned)
  }

  // At the border it turns toward its goal. If it turned away, the goal's pull could undo the turn
  // at every step, and it would never move again.
  toward_goal: F32 = if @heading.cross(@goal - at.point()) >= 0 { 1 } else { -1 }
  @turn(bump_turn * if is_border { toward_goal } else { @side })
}

// How appealing the ground is at the tip of a feeler.
fn Ant.sniff(
  self,
  at: Pixel,
  feeler: Vec2,
  bearing: Vec2,
  ground: Ground,
  footing: Footing,
) -> F32 {
  tip = pixel_at(at, @offset + feeler * feeler_length)
  usefulness = feeler.dot(bearing) + detour_tolerance
  if usefulness <= 0 or not ground.is_clear(at, tip) { return 0 }

  scent = F32(ground.scent_at(tip)) / F32(footprint)
  sensed = scent / (1 + scent / overwhelming)
  (bare_appeal + @keenness * sensed) * footing[tip.y][tip.x] * usefulness
}

fn Ant.turn(edit self, angle: F32) {
  @heading = rotate(@heading, direction(angle)).normalize() else panic("a heading has length 1")
  if @way is :along_edge(steps, turned) { @way = :along_edge(steps, turned + angle) }
}

// From -1 to 1, and positive if `wanted` is clockwise from `heading`.
fn turn_toward(heading: Vec2, wanted: Vec2) -> F32 {
  sine = heading.cross(wanted)
  if heading.dot(wanted) >= 0 { sine / 2 } else if sine >= 0 { 1 - sine / 2 } else { -1 - sine / 2 }
}

fn rotate(vector: Vec2, by: Vec2) -> Vec2 {
  vec2(vector.x * by.x - vector.y * by.y, vector.x * by.y + vector.y * by.x)
}

// Which way a step that ends at this offset leaves its pixel, if it does.
fn crossing(offset: F32) -> Int { Int(offset >= 0.5) - Int(offset < -0.5) }

fn pixel_at(from: Pixel, offset: Vec2) -> Pixel {
  Pixel { x: from.x + nearest(offset.x), y: from.y + nearest(offset.y) }
}

fn nearest(offset: F32) -> Int {
  (offset + 0.5).floor().to_int() else panic("an offset is small")
}

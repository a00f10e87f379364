// The whole simulation, a step at a time.
import random { Rng }
import ./ant { Ant, Footing, uneven_footing }
import ./blockage { Blockage }
import ./errand { Errand, Situation }
import ./geometry { Pixel }
import ./ground { Ground, footprint, lingering_scent, saturated, scent_beside }
import ./harvest { Harvest, is_moved_by_ants, one_more_move }
import ./obstacles { is_free, is_off_stones }
import ./scene { Scene }

pub type Worker {
  pub readonly at: Pixel,
  ant: Ant,
  errand: Errand,
  rng: Rng,  // Each worker has its own, so the order in which they move doesn't matter.
}

pub type Colony {
  pub readonly scene: Scene,
  pub readonly step: Int,  // the last one that was taken, or -1
  pub readonly ground: Ground,
  pub readonly harvest: Harvest,
  pub readonly workers: List<Worker>,
  blockage: Blockage,  // which tells the ground where it floods and dries
  footing: Footing,
}
  claim @ground.size == @scene.size and @blockage.is_of(@scene, @step)
  claim @workers.size == @scene.ants and @harvest.loads.size == @scene.ants
  claim @harvest.pieces == @scene.patches.map(patch => patch.pieces)
  // The ground is blocked just where the scene has a stone, or a puddle that's scheduled for now.
  claim every pixel: Pixel { @ground.is_open(pixel) == is_free(@scene, @step, pixel) }
  // No ant is ever on a stone or outside the picture.
  claim every worker in @workers { is_off_stones(@scene, worker.at) }

pub spec fn is_adjacent(from: Pixel, to: Pixel) -> Bool {
  -1 <= to.x - from.x <= 1 and -1 <= to.y - from.y <= 1
}

// The pixels that a step touches: both of its ends, and on a diagonal, both corners.
spec fn all_touched_are_open(ground: Ground, from: Pixel, to: Pixel) -> Bool {
  ground.is_open(from)
    and ground.is_open(to)
    and ground.is_open(Pixel { x: from.x, y: to.y })
    and ground.is_open(Pixel { x: to.x, y: from.y })
}

pub spec fn is_fair_move(ground: Ground, from: Pixel, to: Pixel) -> Bool {
  to == from or (is_adjacent(from, to) and all_touched_are_open(ground, from, to))
}

// An ant lays one footprint where it stands, or two if it has a leaf, once it has come out.
spec fn footprints_of(worker: Worker, load: Size?, pixel: Pixel) -> Int {
  if worker.at != pixel or worker.errand is :resting(_) { return 0 }
  if load is none { 1 } else { 2 }
}

pub spec fn footprints_on(pixel: Pixel, workers: [Worker], loads: [Size?]) -> Int {
  range_list(0, workers.size)
    .sum(ant => footprints_of(workers[ant], loads.get(ant) else none, pixel))
}

pub fn Colony.new(scene: Scene) -> Colony {
  proved require is_off_stones(scene, scene.nest.center())
  claim result.scene == scene and result.step == -1
  claim every worker in result.workers { worker.at == scene.nest.center() }
  claim every pixel: Pixel { result.ground.scent_at(pixel) == 0 }
  claim result.harvest.at_patch == result.harvest.pieces

  var rng = random.new(scene.seed)
  blockage = Blockage.at(scene, -1)
  Colony {
    scene,
    step: -1,
    ground: Ground.new(scene.size, blockage.mask()),
    harvest: Harvest.new(scene.patches, scene.ants),
    workers: List.filled_by(scene.ants, index => Worker.new(scene, index)),
    blockage,
    footing: uneven_footing(scene.size, edit rng),
  }
}

fn Worker.new(scene: Scene, index: Int) -> Worker {
  var rng = random.stream(scene.seed, index)
  ant = Ant.new(random.new(rng.next()))
  errand = Errand.first(edit rng)
  Worker { at: scene.nest.center(), ant, errand, rng }
}

pub fn Colony.advance(edit self) {
  claim @scene == old @scene and @step == old @step + 1

  // An ant stays where it is, or steps to the next pixel without touching a stone or water.
  claim every index in 0..@workers.size {
    is_fair_move(@ground, (old @workers)[index].at, @workers[index].at)
  }

  // In every step the old scent spreads and fades once, and then the ants add theirs.
  claim every pixel: Pixel {
    if @ground.is_open(pixel) {
      laid = footprint * footprints_on(pixel, @workers, @harvest.loads)
      @ground.scent_at(pixel) == min(lingering_scent(old @ground, @ground, pixel) + laid, saturated)
    }
  }

  // Scent never jumps. It's only where an ant stands, or on or beside a pixel that had some.
  claim every pixel: Pixel {
    if @ground.scent_at(pixel) > 0 {
      (old @ground).scent_at(pixel) > 0
        or scent_beside(old @ground, pixel) > 0
        or @workers.any(worker => worker.at == pixel)
    }
  }

  // Nor does a leaf piece. An ant only gets one at its patch, and only parts with it in the nest.
  claim every index in 0..@workers.size {
    is_fair_handling(@scene, @workers[index].at, (old @harvest).loads[index], @harvest.loads[index])
  }

  // An ant that's caught by water keeps what it had.
  claim every index, worker in @workers {
    if not @ground.is_open(worker.at) { @harvest.loads[index] == (old @harvest).loads[index] }
  }

  claim is_moved_by_ants(old @harvest, @harvest)

  @step += 1
  flood_and_dry(edit @ground, edit @blockage, @scene, @step)
  @ground.spread_and_fade()
  walk(edit @workers, @scene, @step, @ground, @footing, @harvest)
  handle_leaves(edit @harvest, @workers, @scene, @ground)
  lay_scent(edit @ground, @workers, @harvest)
}

fn flood_and_dry(edit ground: Ground, edit blockage: Blockage, scene: Scene, step: Int) {
  proved require ground.size == scene.size and blockage.is_of(scene, step - 1)
  proved require every pixel: Pixel { ground.is_open(pixel) == is_free(scene, step - 1, pixel) }
  claim ground.size == scene.size and blockage.is_of(scene, step)
  claim every pixel: Pixel { ground.is_open(pixel) == is_free(scene, step, pixel) }

  // Rising water washes away the scent under it, and no other.
  claim every pixel: Pixel {
    ground.scent_at(pixel) == if ground.is_open(pixel) { (old ground).scent_at(pixel) } else { 0 }
  }

  changed = blockage.advance(scene, step)
  for index, at in changed {
    invariant ground.size == scene.size and every pixel: Pixel {
      is_done = changed[..index].has(pixel)
      ground.is_open(pixel)
        == if is_done { not blockage.blocks(pixel) } else { (old ground).is_open(pixel) }
    }

    ground.set_blocked(at, blockage.blocks(at))
  }
}

fn walk(
  edit workers: [Worker],
  scene: Scene,
  step: Int,
  ground: Ground,
  footing: Footing,
  harvest: Harvest,
) {
  claim every index in 0..workers.size {
    is_fair_move(ground, (old workers)[index].at, workers[index].at)
  }

  workers.parallel_each((index, edit worker) => {
    worker.think(Situation {
      scene,
      ground,
      step,
      at: worker.at,
      load: harvest.loads[index],
      pieces_left: harvest.at_patch,
      has_met_dead_end: worker.ant.has_met_dead_end,
    })

    if worker.is_active(ground) { worker.take_step(ground, footing) }
  })
}

// An ant that's caught by rising water holds still until it dries.
fn Worker.is_active(self, ground: Ground) -> Bool {
  @errand is not :resting(_) and ground.is_open(@at)
}

fn Worker.think(edit self, now: Situation) {
  claim @at == old @at

  @errand.look_around(now)
  @errand = @errand.next(now, edit @rng) else return
  @ant.head_for(@at, @errand.goal(now.scene))
}

fn Worker.take_step(edit self, ground: Ground, footing: Footing) {
  claim is_fair_move(ground, old @at, @at)

  next = @ant.choose_step(@at, ground, footing)
  if ground.is_clear(@at, next) {
    @at = next
    @ant.stepped()
  } else {
    @ant.bumped(@at, is_border: not ground.size.contains(next))
  }
}

pub spec fn is_fair_handling(scene: Scene, at: Pixel, before: Size?, after: Size?) -> Bool {
  if after == before { return true }
  if after is some(patch) {
    before is none and patch < scene.patches.size and scene.patches[patch].area.contains(at)
  } else {
    scene.nest.contains(at)
  }
}

fn handle_leaves(edit harvest: Harvest, workers: [Worker], scene: Scene, ground: Ground) {
  proved require harvest.loads.size == workers.size and harvest.pieces.size == scene.patches.size
  claim harvest.pieces == old harvest.pieces and harvest.loads.size == workers.size
  claim every index in 0..workers.size {
    is_fair_handling(scene, workers[index].at, (old harvest).loads[index], harvest.loads[index])
  }

  claim every index, worker in workers {
    if not ground.is_open(worker.at) { harvest.loads[index] == (old harvest).loads[index] }
  }

  // An ant only cuts from the patch that it's out to fetch from.
  claim every index, worker in workers {
    if (old harvest).loads[index] is none and harvest.loads[index] is some(patch) {
      worker.errand is :fetching(wanted, _) and wanted == patch
    }
  }

  claim is_moved_by_ants(old harvest, harvest)

  for index, worker in workers {
    // This holds for the ants so far, and `one_more_move` extends it to this one.
    invariant is_moved_by_ants(old harvest, harvest)

    if not worker.is_active(ground) { continue }
    spec earlier = harvest
    if harvest.loads[index] is not none {
      if scene.nest.contains(worker.at) { harvest.deliver(index) }
    } else if worker.errand is :fetching(patch, _) {
      // It walks over any other leaves, or those would keep it from the ones behind or under them.
      if scene.patches[patch].area.contains(worker.at) { harvest.cut(index, patch) }
    }

    proof one_more_move(old harvest, earlier, harvest, index)
  }
}

// An ant with a leaf lays twice as much, so the trails that lead to leaves grow the strongest.
fn lay_scent(edit ground: Ground, workers: [Worker], harvest: Harvest) {
  claim ground.size == old ground.size and ground.blocked == old ground.blocked
  claim every pixel: Pixel {
    ground.scent_at(pixel) == (old ground).scent_at(pixel)
      or workers.any(worker => worker.at == pixel)
  }

  claim every pixel: Pixel {
    if ground.is_open(pixel) {
      laid = footprint * footprints_on(pixel, workers, harvest.loads)
      ground.scent_at(pixel) == min((old ground).scent_at(pixel) + laid, saturated)
    }
  }

  for index, worker in workers {
    invariant every pixel: Pixel {
      if ground.is_open(pixel) {
        laid = footprint * footprints_on(pixel, workers[..index], harvest.loads)
        ground.scent_at(pixel) == min((old ground).scent_at(pixel) + laid, saturated)
      }
    }

    if worker.is_active(ground) {
      ground.lay(worker.at, if harvest.loads[index] is none { footprint } else { 2 * footprint })
    }
  }
}

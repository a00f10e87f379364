// Keeps track of which pixels are blocked, as puddles appear and dry.
import parallel
import ./geometry { Coordinate, Disc, Extent, Length, Mask, Pixel, fits }
import ./obstacles { is_blocked }
import ./scene { Puddle, Scene }
import ./schedule { is_scheduled, stands }
import ./shape { Shape, reach }

// How many stones and standing puddles lie on each pixel. With that, a puddle that appears or dries
// costs only its own area, whatever else is in the scene.
pub type Blockage { pub readonly size: Extent, counts: List<List<i32>> }
  claim @counts.size == @size.height and every row in @counts { row.size == @size.width }

spec fn Blockage.count_at(self, pixel: Pixel) -> Int {
  if @size.contains(pixel) { @counts[pixel.y][pixel.x] } else { 0 }
}

spec fn stones_on(stones: [Disc], pixel: Pixel) -> Int {
  claim result >= 0 and (result > 0) == stones.any(stone => Shape.of(stone).covers(pixel))

  stones.count(stone => Shape.of(stone).covers(pixel))
}

spec fn puddles_on(puddles: [Puddle], step: Int, pixel: Pixel) -> Int {
  claim result >= 0
  claim (result > 0)
    == puddles.any(puddle => is_scheduled(puddle, step) and Shape.of(puddle.area).covers(pixel))

  puddles.count(puddle => is_scheduled(puddle, step) and Shape.of(puddle.area).covers(pixel))
}

// Whether these are the scene's counts during this step.
pub spec fn Blockage.is_of(self, scene: Scene, step: Int) -> Bool {
  claim if result {
    every pixel: Pixel {
      @blocks(pixel) == (scene.size.contains(pixel) and is_blocked(scene, step, pixel))
    }
  }

  @size == scene.size and every pixel: Pixel {
    if @size.contains(pixel) {
      @count_at(pixel) == stones_on(scene.stones, pixel) + puddles_on(scene.puddles, step, pixel)
    }
  }
}

pub fn Blockage.at(scene: Scene, step: Int) -> Blockage {
  claim result.is_of(scene, step)

  counts = List.filled(scene.size.height, List.filled(scene.size.width, i32(0)))
  var blockage = Blockage { size: scene.size, counts }
  for stone in scene.stones { _ = blockage.add(stone, 1) }

  for puddle in scene.puddles {
    if stands(puddle, step) { _ = blockage.add(puddle.area, 1) }
  }

  blockage
}

pub fn Blockage.blocks(self, pixel: Pixel) -> Bool {
  @size.contains(pixel) and @counts[pixel.y][pixel.x] > 0
}

pub fn Blockage.mask(self) -> Mask {
  claim fits(result, @size)
  claim every pixel: Pixel {
    if @size.contains(pixel) { result[pixel.y][pixel.x] == @blocks(pixel) }
  }

  List.filled_by(@size.height, y => List.filled_by(@size.width, x => @counts[y][x] > 0))
}

// Goes on to this step from the one before. Returns the pixels that may have flooded or dried.
pub fn Blockage.advance(edit self, scene: Scene, step: Int) -> List<Pixel> {
  proved require @is_of(scene, step - 1)
  claim @is_of(scene, step)
  claim lists_changes(result, old self, self)

  var changed = List<Pixel>()
  for index, puddle in scene.puddles {
    invariant every pixel: Pixel {
      if @size.contains(pixel) {
        done = scene.puddles[..index]
        @count_at(pixel) - (old self).count_at(pixel)
          == puddles_on(done, step, pixel) - puddles_on(done, step - 1, pixel)
      }
    }

    change = i32(stands(puddle, step)) - i32(stands(puddle, step - 1))
    if change != 0 { changed.append(@add(puddle.area, change)) }
  }

  changed
}

// Whether the pixels are in the picture, and include each one that only one of the two blocks.
pub spec fn lists_changes(pixels: [Pixel], before: Blockage, after: Blockage) -> Bool {
  pixels.all(pixel => after.size.contains(pixel)) and every pixel: Pixel {
    pixels.has(pixel) or after.blocks(pixel) == before.blocks(pixel)
  }
}

// Adds to the counts under a stone or a puddle. Returns the pixels that this blocks or frees.
fn Blockage.add(edit self, area: Disc, change: i32) -> List<Pixel> {
  claim @size == old @size and lists_changes(result, old self, self)
  claim every pixel: Pixel {
    is_under = @size.contains(pixel) and Shape.of(area).covers(pixel)
    @count_at(pixel) == (old self).count_at(pixel) + if is_under { change } else { 0 }
  }

  (left, right) = within_reach(area.x, area, @size.width)
  (top, bottom) = within_reach(area.y, area, @size.height)
  shape = Shape.of(area)
  under = parallel.filled_by(bottom - top, row => {
    List.filled_by(right - left, column => shape.covers(Pixel { x: left + column, y: top + row }))
  })

  var changed = List<Pixel>()
  for y in top..bottom {
    invariant @size == old @size and lists_changes(changed, old self, self)

    for x in left..right {
      invariant has_added(old self, self, area, change, until: Pixel { x, y })

      if not under[y - top][x - left] { continue }
      before = @counts[y][x]
      @counts[y][x] = before + change
      if (before > 0) != (before + change > 0) { changed.push(Pixel { x, y }) }
    }
  }

  changed
}

// Whether just the pixels under the area that come before `until`, in reading order, have changed.
spec fn has_added(
  before: Blockage,
  after: Blockage,
  area: Disc,
  change: i32,
  until: Pixel,
) -> Bool {
  every pixel: Pixel {
    is_done = pixel.y < until.y or (pixel.y == until.y and pixel.x < until.x)
    is_under = after.size.contains(pixel) and Shape.of(area).covers(pixel)
    after.count_at(pixel) == before.count_at(pixel) + if is_done and is_under { change } else { 0 }
  }
}

// The start and the end of the part of `0..size` that's within the area's reach of `center`.
fn within_reach(center: Coordinate, area: Disc, size: Length) -> (Int, Int) {
  ((center - reach(area)).clamp(0, size), (center + reach(area) + 1).clamp(0, size))
}

import math
import ./scene_file

const setting = "size 60 40\nnest 2 2 1\nperiod all 100\n"

fn mask_at(scene: Scene, step: Int) -> Mask { Blockage.at(scene, step).mask() }

fn Blockage.is_changed_by(take self, scene: Scene, step: Int) -> Bool {
  not @advance(scene, step).is_empty()
}

test "a puddle stands from the step that it appears until the step that it dries" {
  scene = scene_file.parse(setting + "puddle 20 20 5 from 3 to 6\npuddle 45 20 5 from 5")
  steps = List.filled_by(8, step => step)
  expect steps.filter(step => mask_at(scene, step)[20][20]) == [3, 4, 5]
  expect steps.filter(step => mask_at(scene, step)[20][45]) == [5, 6, 7]
  expect steps.filter(step => Blockage.at(scene, step - 1).is_changed_by(scene, step)) == [3, 5, 6]
}

test "a stone stays when the puddle around it dries" {
  scene = scene_file.parse(setting + "stone 20 20 3\npuddle 20 20 10 from 0 to 1")
  expect mask_at(scene, 1)[20][20] and not mask_at(scene, 1)[20][28]
}

test "a pixel is blocked throughout if puddles take turns on it, but not if it's dry for one step" {
  scene = scene_file.parse(
    setting + """
      stone 45 20 3
      puddle 20 20 5 from 3 to 6
      puddle 21 20 5 from 6 to 9
      puddle 20 20 5 from 10
      """
  )
  (start, end, is_flooded) =
    each((3, 9, true), (10, 100, true), (2, 9, false), (3, 10, false), (3, 100, false))
  mask = mask_throughout(scene, start, end)
  expect mask[20][20] == is_flooded and mask[20][45] and not mask[20][35]
}

test "a stone covers its disc and at most a quarter more" (x: i8, y: i8, size: u8) {
  radius = Int(size % 60) + 1
  mask = mask_at(Scene { ..scene_file.parse(setting), stones: [Disc { x, y, radius }] }, 0)
  for row_index, row in mask {
    for column, is_stone in row {
      squared_distance = (column - x).pow(2) + (row_index - y).pow(2)
      if squared_distance <= radius * radius { expect is_stone }
      if squared_distance * 16 > radius * radius * 25 { expect not is_stone }
    }
  }
}

type LargeRadius = Int where 100 <= it <= 65_535

// Lumps bend an edge by at most 20 / radius. The 0.001 is a tenth of a pixel at the largest zoom.
test "an edge bends no more sharply than its lumps do, at any place and radius" (
  x: Coordinate,
  y: Coordinate,
  radius: LargeRadius,
  turn: u8,
) {
  shape = Shape.of(Disc { x, y, radius })
  heading = shading.direction(math.tau * F32(turn) / 256)
  on_circle = shape.area.center().point() + heading * F32(radius)
  on_edge = (on_circle + heading * shape.depth(on_circle)).map(shading.round)
  stride = each(shading.vec2(1, 0), shading.vec2(0, 1))
  depths = List.filled_by(50, index => shape.depth(on_edge + stride * F32(index - 25)))
  for at in 1..depths.size - 1 {
    expect (depths[at - 1] - 2 * depths[at] + depths[at + 1]).abs() <= 20 / F32(radius) + 0.001
  }
}

test "a shape's lumps follow the noise, where an F32 is precise enough to tell" (
  x: i8,
  y: i8,
  turn: u8,
) {
  area = Disc { x, y, radius: 100 }
  heading = shading.direction(math.tau * F32(turn) / 256)
  lump = shading.smoothstep(0.15, 0.85, noise(heading * 1.3 + area.center().point() * 0.37))
  expect (Shape.of(area).radius(heading.to_f64()) - F64(100 + 25 * lump)).abs() < 0.01
}

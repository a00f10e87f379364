import ./scene_file

const setting = "size 60 40\nnest 2 2 1\nperiod all 100\n"

fn mask_at(scene: Scene, step: Int) -> Mask { Blockage.at(scene, step).mask() }

fn Blockage.is_changed_by(take self, scene: Scene, step: Int) -> Bool {
  not @advance(scene, step).is_empty()
}

test "a puddle stands from the step that it appears until the step that it dries" {
  scene = scene_file.parse(setting + "puddle 20 20 5 from 3 to 6\npuddle 45 20 5 from 5")
  steps = List.filled_by(8, step => step)
  expect steps.filter(step => mask_at(scene, step)[20][20]) == [3, 4, 5]
  expect steps.filter(step => mask_at(scene, step)[20][45]) == [5, 6, 7]
  expect steps.filter(step => Blockage.at(scene, step - 1).is_changed_by(scene, step)) == [3, 5, 6]
}

test "a stone stays when the puddle around it dries" {
  scene = scene_file.parse(setting + "stone 20 20 3\npuddle 20 20 10 from 0 to 1")
  expect mask_at(scene, 1)[20][20] and not mask_at(scene, 1)[20][28]
}

test "a stone covers its disc and at most a quarter more" (x: i8, y: i8, size: u8) {
  radius = Int(size % 60) + 1
  mask = mask_at(Scene { ..scene_file.parse(setting), stones: [Disc { x, y, radius }] }, 0)
  for row_index, row in mask {
    for column, is_stone in row {
      squared_distance = (column - x).pow(2) + (row_index - y).pow(2)
      if squared_distance <= radius * radius { expect is_stone }
      if squared_distance * 16 > radius * radius * 25 { expect not is_stone }
    }
  }
}

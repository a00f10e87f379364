import ./scene_file

test "a pixel is blocked throughout if puddles take turns on it, but not if it's dry for one step" {
  scene = scene_file.parse("""
    size 60 40
    nest 2 2 1
    stone 45 20 3
    puddle 20 20 5 from 3 to 6
    puddle 21 20 5 from 6 to 9
    puddle 20 20 5 from 10
    period all 100
    """)
  (start, end, is_flooded) =
    each((3, 9, true), (10, 100, true), (2, 9, false), (3, 10, false), (3, 100, false))
  mask = mask_throughout(scene, Span { start, end })
  expect mask[20][20] == is_flooded and mask[20][45] and not mask[20][35]
}

import ./testing/sketches { sketched_ground }

const red = colors.rgb(255, 0, 0)
const blue = colors.rgb(0, 0, 255)

// An exposure that glimpsed each of these one-row grounds in turn.
fn exposure_of(moments: [Str]) -> Exposure {
  var exposure = Exposure.new(Extent { width: moments[0].size, height: 1 })
  for row in moments { exposure.glimpse(sketched_ground([row])) }
  exposure
}

test "an exposure shows the mean scent, however long it is" {
  long = exposure_of(["804", "004", "804", "004"])
  at = [0, 1, 2].map(x => long.brightness(Pixel { x, y: 0 }))
  expect at[0] == at[2] and at[1] == 0
  expect at[0] == exposure_of(["4"]).brightness(Pixel { x: 0, y: 0 })
}

test "old and new routes keep their own periods' tints, and a shared one blends them" {
  var film = Film.new(Extent { width: 4, height: 1 })
  film.add(exposure_of(["9090"]), red)
  film.add(exposure_of(["0990"]), blue)
  lights = [0, 1, 2, 3].map(x => film.glow(Pixel { x, y: 0 }).light)
  expect lights[0].r > 0 and lights[0].g == 0 and lights[0].b == 0
  expect lights[1].b > 0 and lights[1].g == 0 and lights[1].r == 0
  expect lights[2].r > 0 and lights[2].r == lights[2].b
  expect lights[3] == black
}

test "the glow is blended between pixels, and holds steady out to the border" {
  var film = Film.new(Extent { width: 2, height: 1 })
  film.add(exposure_of(["90"]), red)
  full = film.glow(Pixel { x: 0, y: 0 }).cover
  covers = [-0.5, 0, 0.5, 1, 1.5].map(x => film.glow_at(shading.vec2(F32(x), 0)).cover)
  expect covers == [full, full, full / 2, 0, 0]
}

test "more scent is brighter" {
  exposure = exposure_of(["0123456789"])
  for x in 1..10 {
    expect exposure.brightness(Pixel { x: x - 1, y: 0 }) < exposure.brightness(Pixel { x, y: 0 })
  }
}

test "a route keeps the color of the period that used it, though a scout crossed it in another" {
  var film = Film.new(Extent { width: 2, height: 1 })
  film.add(exposure_of(["91"]), red)
  film.add(exposure_of(["19"]), blue)
  (old_route, new_route) = (film.glow(Pixel { x: 0, y: 0 }), film.glow(Pixel { x: 1, y: 0 }))
  expect old_route.light.r > 100 * old_route.light.b and new_route.light.b > 100 * new_route.light.r
  expect old_route.cover == new_route.cover
}

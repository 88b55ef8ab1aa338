test "zooming keeps what's under the pointer there, and zooming out puts the figure back" {
  var camera = Camera { window: vec2(860, 510) }
  camera.follow(vec2(500, 300), vec2(500, 300), 2)
  expect camera.pixel() == 1 and camera.to_world(vec2(500, 300)) == vec2(1000, 600)
  expect camera.to_window(vec2(1010, 620)) == vec2(510, 320)

  camera.follow(vec2(0, 0), vec2(9000, 0), 1)
  expect camera.to_world(vec2(0, 0)).x == 0

  camera.follow(vec2(10, 10), vec2(10, 10), 0.01)
  expect camera == Camera { window: vec2(860, 510) }
}

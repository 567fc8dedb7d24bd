test "a wide window shows all of the ground, and isn't stretched" {
  camera = Lens.new(2000.0, 1000.0).camera()
  expect camera.top_left == vec2(-8, -12.5) and camera.size == vec2(100, 50)
}

test "a phone shows the middle of the ground, from top to bottom" {
  camera = Lens.new(390.0, 780.0).camera()
  expect camera.top_left == vec2(27, -22.5) and camera.size == vec2(30, 60)
}

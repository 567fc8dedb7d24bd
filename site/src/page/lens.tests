import ../rules/hex { Cell }

test "a wide window shows all of the ground, and isn't stretched" {
  camera = Lens.new(2000.0, 1000.0).camera()
  expect camera.top_left == vec2(-8, -12.5) and camera.size == vec2(100, 50)
}

test "a phone shows the middle of the ground, from top to bottom" {
  camera = Lens.new(390.0, 780.0).camera()
  expect camera.top_left == vec2(27, -22.5) and camera.size == vec2(30, 60)
}

test "zooming keeps the place under the pointer, and zooming out restores the view" {
  var lens = Lens.new(840.0, 500.0)
  lens.move(Motion { x: 300.0, y: 225.0, scale: 4.0 })
  expect lens.point_under(300.0, 225.0) == vec2(30, 10) and lens.zoom() == 4.0
  lens.zoom_by(0.0)
  expect lens.camera() == Lens.new(840.0, 500.0).camera()
}

test "no drag or zoom loses the world" (moves: List<(i16, i16, u8)>) {
  var lens = Lens.new(840.0, 500.0)
  for (dx, dy, scale) in moves {
    lens.move(Motion { x: 100.0, y: 100.0, dx: F64(dx), dy: F64(dy), scale: F64(scale) / 32.0 })
    camera = lens.camera()
    far = camera.top_left + camera.size
    expect camera.top_left.x > -0.01
      and camera.top_left.y > -12.51
      and far.x < 84.01
      and far.y < 37.51
  }
}

data WindowSize { width: u16, height: u16 } where 300 <= width <= 5120 and 300 <= height <= 2880

// An arrow key moves by a tenth of the window.
test "in any window, the arrow keys bring the aim within half a press of any cell, and in view" (
  size: WindowSize,
  cell: Cell,
  zoom: u8,
) {
  (width, height, target) = (F64(size.width), F64(size.height), land.center_of(cell))
  var lens = Lens.new(width, height)
  lens.steer(Motion { x: width / 2.0, y: height / 2.0, scale: 1.0 + F64(zoom) / 16.0 })
  press = lens.camera().size / 10
  for _ in 0..200 {
    off = (target - lens.aim()) / press
    (dx, dy) = (presses(off.x) * width / 10.0, presses(off.y) * height / 10.0)
    lens.steer(Motion { x: width / 2.0, y: height / 2.0, dx: -dx, dy: -dy })
  }

  off = (target - lens.aim()) / press
  expect off.x.abs() < 0.51 and off.y.abs() < 0.51
  seen = (lens.aim() - lens.camera().top_left) / lens.camera().size
  expect 0 < seen.x < 1 and 0 < seen.y < 1
}

fn presses(off: F32) -> F64 { F64(off.round().clamp(-1, 1)) }

// A queen's tail ends this many units from her shoulders, and no part of any animal is farther.
pub const animal_reach = 2.25

fn follow_for_three_seconds(edit lens: Lens, at: Vec2, gap: Gap) {
  for _ in 0..180 { lens.follow(at, gap, 1.0 / 60.0) }
}

// The gap is of any height that has room for the animal, and anywhere in the window.
test "wherever an animal is, a view that has caught up has all of it between the panels" (
  size: WindowSize,
  cell: Cell,
  above: u8,
  below: u8,
) {
  (width, height, at) = (F64(size.width), F64(size.height), land.center_of(cell))
  var lens = Lens.new(width, height)
  lens.zoom_by(2.5)
  spare = height * (1.0 - 2.0 * animal_reach / F64(lens.camera().size.y))
  top = spare * F64(above) / 255.0
  gap = Gap { top, bottom: height - (spare - top) * F64(below) / 255.0 }
  follow_for_three_seconds(edit lens, at, gap)

  (near, far) = (lens.point_under(0.0, gap.top), lens.point_under(width, gap.bottom))
  for clearance in [at.x - near.x, at.y - near.y, far.x - at.x, far.y - at.y] {
    expect F64(clearance) > animal_reach - 0.02
  }
}

test "an animal that's clear of the panels in the middle of the window is brought there" {
  var lens = Lens.new(840.0, 500.0)
  lens.zoom_by(2.5)
  follow_for_three_seconds(edit lens, vec2(30, 20), Gap { top: 120.0, bottom: 350.0 })
  expect land.distance(lens.center(), vec2(30, 20)) < 0.01
}

test "a view that has followed an animal off the world doesn't jump when zoomed, and comes back" {
  var lens = Lens.new(390.0, 800.0)
  lens.zoom_by(2.5)
  follow_for_three_seconds(edit lens, vec2(0.5, 32), Gap { top: 150.0, bottom: 560.0 })
  center = lens.center()
  expect lens.point_under(0.0, 800.0).x < -2 and lens.point_under(0.0, 800.0).y > 42
  lens.zoom_by(1.1)
  expect land.distance(lens.center(), center) < 0.01

  for _ in 0..180 { lens.settle(1.0 / 60.0) }
  expect land.distance(lens.point_under(0.0, 800.0), vec2(0, 37.5)) < 0.01
}

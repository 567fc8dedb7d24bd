import shading { direction }

test "a line at any angle is followed without straying" {
  degrees = each(0..360)
  start = hex.cell_at(40, 19)
  line = Line { origin: land.center_of(start), heading: direction(F32(degrees) * 0.017453) }
  var tip = start
  for _ in 0..14 {
    tip = line.cell_after(tip) else panic("the edge is farther than this")
    expect line.heading.cross(line.point_in(tip) - line.origin).abs() < 0.01
  }

  expect (line.point_in(tip) - line.origin).dot(line.heading) > 12
}

import shading { vec2 }
import ../desert/rain { Shower }
import ../desert/soil { Boulder, Layers }

const bare = Soil { layers: Layers { shift: 3 }, boulders: [] }

fn eastward(x: F32, y: F32) -> Line { Line { origin: vec2(x, y), heading: vec2(1, 0) } }

test "a digger goes straight on through even soil" {
  expect steer(eastward(30, 5), bare) == eastward(30, 5)
}

test "a digger turns aside from a boulder, and from the edge of the world" {
  stony = Soil { ..bare, boulders: [Boulder { center: vec2(33, 5.3), radii: vec2(1, 1), tilt: 0 }] }
  line = steer(eastward(30, 5), stony) else panic("there's a way round")
  expect line.heading.y < -0.3
  expect steer(eastward(83.3, 5), bare) is none
}

test "only a tunnel that's meant to come up goes near the surface" {
  upward = Line { origin: vec2(30, 2.2), heading: vec2(0, -1) }
  expect steer(upward, bare) is none
  expect steer(upward, bare, may_surface: true) == upward
}

fn score(line: Line, finds: [Vec2]) -> F32 { promise(line, bare, finds) else -99 }

test "a past find makes the way toward it seem better" {
  (east, west) = (eastward(30, 5), Line { origin: vec2(30, 5), heading: vec2(-1, 0) })
  expect score(east, [vec2(38, 5)]) > score(west, [vec2(38, 5)]) + 0.5
  expect score(west, [vec2(22, 5)]) > score(east, [vec2(22, 5)]) + 0.5
}

test "sand seems better than hardpan" {
  x = List.filled_by(70, k => k + 5).max_by(k => bare.layers.hardpan_at(vec2(F32(k) + 2, 12)))
    else 0
  expect score(eastward(F32(x), 5), []) > score(eastward(F32(x), 12), []) + 1
}

test "wet ground seems better than dry, and draws a tunnel aside" {
  wet = Soil { ..bare, showers: [Shower { x: 40, age: 25 }] }
  (inward, outward) = (eastward(35, 5), Line { origin: vec2(35, 5), heading: vec2(-1, 0) })
  expect (promise(inward, wet, []) else 0) > (promise(outward, wet, []) else 0) + 0.5

  // This one runs down just outside the plume.
  downward = Line { origin: vec2(34, 16), heading: vec2(0, 1) }
  expect steer(downward, bare) == downward
  expect (steer(downward, wet)?.heading.x else 0) > 0.3
}

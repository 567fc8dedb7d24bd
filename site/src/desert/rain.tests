test "the wet sinks under a shower, spreads no farther than it, and dries" {
  (near, deep, aside) = (vec2(40, 3), vec2(40, 16), vec2(48, 3))
  expect Shower { x: 40 }.wetness_at(near) == 0
  expect Shower { x: 40, age: 3 }.wetness_at(near) == 1
    and Shower { x: 40, age: 3 }.wetness_at(deep) == 0
  expect Shower { x: 40, age: 20 }.wetness_at(deep) == 1
  expect Shower { x: 40, age: 20 }.wetness_at(aside) == 0
  expect Shower { x: 40, age: drying_seconds }.wetness_at(near) == 0
}

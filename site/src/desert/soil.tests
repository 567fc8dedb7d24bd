test "every desert has loose sand and hardpan, and no boulder over a nest" (seed: u16) {
  var rng = random.new(seed)
  nest = vec2(40, 16)
  soil = Soil.new(edit rng, [nest])

  var hardness = List<F32>()
  for x in 0..84 {
    for y in 0..32 { hardness.push(soil.layers.hardness_at(vec2(F32(x), F32(y)))) }
  }

  expect hardness.all(it => 1 <= it < 4)
  expect hardness.any(it => it < 1.1) and hardness.any(it => it > 2.8)
  for y in 0..=16 { expect not soil.is_rock(vec2(40, F32(y))) }
  expect soil.boulders.all(boulder => soil.is_rock(boulder.center))
}

test "rain along the whole desert leaves the first shower falling" {
  var soil = Soil { layers: Layers { shift: 3 }, boulders: [] }
  for k in 0..15 {
    expect soil.start_shower(7 + F32(k) * 5)
    soil.step(0.5)
  }

  expect soil.wetness_at(vec2(7, 3)) == 1
}

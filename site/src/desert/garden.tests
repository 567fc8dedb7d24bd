import ../rules/earth { carve }

test "wild tubers grow in patches" (seed: u16) {
  var rng = random.new(seed)
  soil = Soil.new(edit rng, [])
  places = Garden.new(rng, soil, Earth.new()).buried.tubers.map(it => land.center_of(it.cell))
  has_company = places.count(at => places.count(other => land.distance(at, other) < 5) > 1)
  expect places.size >= wild_tubers and has_company > places.size * 3 / 4
  expect not places.any(at => soil.is_rock(at))
}

test "a tuber can't be planted in the sky, the crust, a boulder or a tunnel" {
  var rng = random.new(1), earth = Earth.new()
  soil = Soil.new(edit rng, [vec2(40, 10)])
  var garden = Garden { rng }
  carve(edit earth, hex.cell_at(40, 8), 0)
  for at in [
    vec2(40, -2),
    vec2(40, 0.8),
    soil.boulders[0].center,
    land.center_of(hex.cell_at(40, 8)),
  ] {
    expect not garden.plant(at, 5, soil, earth)
  }

  expect garden.plant(vec2(40, 4), 5, soil, earth)
}

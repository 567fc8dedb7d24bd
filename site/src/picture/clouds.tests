test "a new cloud gathers afresh where an old one is clearing, and both go on in a pause" {
  clearing = following([], [Shower { x: 5, age: 12 }], 12)
  showers = [Shower { x: 5, age: 12 }, Shower { x: 5 }]
  both = following(clearing, showers, 0.25)
  expect both.map(cloud => cloud.seconds_seen) == [12.25, 0.25]
  expect following(both, showers, 0.25).map(cloud => cloud.seconds_seen) == [12.5, 0.5]
}

import shading { vec2 }
import ../rules/hex { cell_at }
import ./fixtures { one_family, open_row }

fn heard(x: F32, from: F64, to: F64, events: [Event]) -> List<F32> {
  (before, now) = (Ear { at: vec2(x, 10), time: from }, Ear { at: vec2(x, 10), time: to })
  sounds_between(before, now, events).map(sound => sound.loudness)
}

test "a thump takes time to arrive, fades with distance, and is heard once" {
  thump = [Event { what: :thumped, at: vec2(10, 10), time: 5.0 }]
  expect heard(25, 0.0, 5.9, thump).is_empty()
  expect heard(25, 5.9, 6.1, thump) == [0.25]
  expect heard(25, 6.1, 6.2, thump).is_empty()
  expect heard(31, 0.0, 8.0, thump).is_empty()
}

test "a far tap is still heard after a nearer thump that was made later" {
  sounds = [
    Event { what: :tapped, at: vec2(10, 10), time: 5.0 },
    Event { what: :thumped, at: vec2(25, 10), time: 5.5 },
  ]

  expect heard(25, 5.5, 5.6, sounds) == [1] and heard(25, 5.9, 6.1, sounds) == [0.5]
}

test "a sound seems a shortcut unless there's already a good way there" {
  var colony = one_family()
  open_row(edit colony, 6, 20, 50)
  open_row(edit colony, 10, 20, 50)
  for row in 7..10 { open_row(edit colony, row, 20, 20) }
  survey = paths.survey(colony.burrow.earth, cell_at(50, 6))

  expect not seems_shortcut(land.center_of(cell_at(40, 6)), survey, colony.burrow)
  expect seems_shortcut(land.center_of(cell_at(50, 10)), survey, colony.burrow)
  expect seems_shortcut(land.center_of(cell_at(60, 6)), survey, colony.burrow)
}

import ./fixtures { one_family }

fn pass_time(edit colony: Colony, seconds: Int) {
  for _ in 0..seconds * 10 { colony.step(0.1) }
}

test "a full larder brings a pup, which grows up to work" {
  var colony = one_family()
  colony.families[0].larder = 14
  pass_time(edit colony, 30)
  expect colony.rats.size == 16 and colony.families[0].larder == 9
  expect colony.rats[15].role == :pup and colony.rats[15].size() < 0.6

  pass_time(edit colony, 70)
  expect colony.rats.size == 16 and colony.rats[15].role == :resting and colony.rats[15].size() == 1
}

test "a family stops growing at two dozen" {
  var colony = one_family()
  colony.families[0].larder = 1000
  pass_time(edit colony, 600)
  expect colony.rats.size == 24
}

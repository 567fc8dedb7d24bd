import ./fixtures { one_family }

fn pass_time(edit colony: Colony, seconds: Int) {
  for _ in 0..seconds * 10 { colony.step(0.1) }
}

test "a full larder brings a pup, which grows up to work" {
  var colony = one_family()
  colony.families[0].larder = 14.0
  pass_time(edit colony, 30)

  // The pup costs 5, fifteen eat for 25 seconds, and then sixteen for 5.
  expect colony.rats.size == 16 and (colony.families[0].larder - 7.483).abs() < 0.001
  expect colony.rats[15].role == :pup and colony.rats[15].size() < 0.6

  pass_time(edit colony, 70)
  expect colony.rats.size == 16 and colony.rats[15].role == :resting and colony.rats[15].size() == 1
}

test "a family stops growing at two dozen" {
  var colony = one_family()
  colony.families[0].larder = 1000.0
  pass_time(edit colony, 600)
  expect colony.rats.size == 24
}

test "a family of twenty eats four bites a minute, in either season, until there are none" {
  var colony = one_family()
  for _ in 0..5 { colony.add_rat(0, colony.families[0].pantry(), :resting) }
  colony.burrow.time = each(0.0, 200.0)
  colony.families[0].larder = 10.0
  pass_time(edit colony, 30)
  expect (colony.families[0].larder - 8.0).abs() < 0.0001
  pass_time(edit colony, 30)
  expect (colony.families[0].larder - 6.0).abs() < 0.0001 and colony.families[0].bites() == 6
  pass_time(edit colony, 100)
  expect colony.families[0].larder == 0.0 and colony.families[0].is_hungry()
}

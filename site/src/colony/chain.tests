import ../rules/hex { cell_at }
import ./fixtures { one_family, open_row }

const tip = cell_at(44, 6)

// A chain along a level tunnel from the nest, once everyone has got to their posts.
fn formed_chain(edit colony: Colony) -> (Chain, RatId) {
  open_row(edit colony, 6, 20, 44)
  digger = colony.hire(paths.survey(colony.burrow.earth, tip), :digging) else panic("all are idle")
  colony.rats[digger].go_to(tip, colony.burrow)

  var chain = Chain.new(tip, colony)
  for _ in 0..300 {
    chain.plan(tip, edit colony)
    chain.step(digger, edit colony)
    colony.step(0.05)
  }

  (chain, digger)
}

test "a long haul draws more hands, who spread out along it in order" {
  var colony = one_family()
  (chain, _) = formed_chain(edit colony)
  places = chain.hands.map(id => chain.place_of(id, colony) else -1)
  expect places.size == chain.route.size / 5 + 1 and places.size >= 6
  expect places[0] == 2
  for k in 1..places.size { expect 3 <= places[k] - places[k - 1] <= 6 }
}

test "a scoop passes through every hand in turn, and ends on the pile" {
  var colony = one_family()
  (formed, digger) = formed_chain(edit colony)
  var chain = formed, holders: List<RatId> = [digger]
  piled = colony.burrow.earth.ledger().piled
  expect colony.burrow.earth.dig(digger, tip + 1)

  for _ in 0..400 {
    chain.step(digger, edit colony)
    colony.step(0.05)
    holder = colony.burrow.earth.bodies.find_where(body => body.has_scoop) else continue
    if holders.last() != holder { holders.push(holder) }
  }

  expect holders == [digger] + chain.hands
  expect colony.burrow.earth.ledger().piled == piled + 1
}

test "a short haul lets the spare hands go" {
  var colony = one_family()
  var chain = formed_chain(edit colony).0
  for _ in 0..10 { chain.plan(cell_at(20, 6), edit colony) }
  expect chain.hands.size == 3
  expect colony.rats.count(rat => rat.role == :hauling) == 3
}

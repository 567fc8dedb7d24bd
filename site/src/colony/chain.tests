import ../rules/earth { Ledger }
import ../rules/hex { cell_at }
import ./fixtures { one_family, open_row }
import ./paths { Survey }

const tip = cell_at(44, 6)

// A chain along a level tunnel from the nest, once everyone has got to their posts.
fn formed_chain(edit colony: Colony) -> (Chain, RatId) {
  open_row(edit colony, 6, 20, 44)
  digger = colony.hire(paths.survey(colony.burrow.earth, tip), :digging) else panic("all are idle")
  colony.rats[digger].go_to(tip, colony.burrow)

  var chain = Chain.new(tip, edit colony)
  for _ in 0..300 {
    chain.plan(tip, edit colony)
    chain.step(digger, edit colony)
    colony.step(0.05)
  }

  (chain, digger)
}

test "a long haul draws more hands, who spread out along it in order" {
  var colony = one_family()
  (chain, _) = formed_chain(edit colony)
  places = chain.hands.map(id => chain.place_of(id, colony) else -1)
  expect places.size == chain.route.size / 5 + 1 and places.size >= 6
  expect places[0] == 2
  for k in 1..places.size { expect 3 <= places[k] - places[k - 1] <= 6 }
}

test "a scoop passes through every hand in turn, and ends on the pile" {
  var colony = one_family()
  (formed, digger) = formed_chain(edit colony)
  var chain = formed, holders: List<RatId> = [digger]
  piled = colony.burrow.earth.ledger().piled
  expect colony.burrow.earth.dig(digger, tip + 1)

  for _ in 0..400 {
    chain.step(digger, edit colony)
    colony.step(0.05)
    holder = colony.burrow.earth.bodies.find_where(body => body.has_scoop) else continue
    if holders.last() != holder { holders.push(holder) }
  }

  expect holders == [digger] + chain.hands
  expect colony.burrow.earth.ledger().piled == piled + 1
}

test "a short haul lets the spare hands go" {
  var colony = one_family()
  var chain = formed_chain(edit colony).0
  for _ in 0..10 { chain.plan(cell_at(20, 6), edit colony) }
  expect chain.hands.size == 3
  expect colony.rats.count(rat => rat.role == :hauling) == 3
}

test "a short haul doesn't let its last hand go in favor of those that are moving away" {
  var colony = one_family()
  var chain = formed_chain(edit colony).0
  for id in chain.hands[1..] {
    colony.rats[id].role = :moving
    take_scoop(id, edit colony)
  }

  stayer = chain.hands[0]
  chain.plan(cell_at(20, 6), edit colony)
  expect chain.hands.has(stayer) and colony.rats[stayer].role == :hauling
}

test "a hand that's let go has used its cell, even if it's hired again before its next step" {
  var colony = one_family()
  var chain = formed_chain(edit colony).0
  last = colony.burrow.earth.bodies[chain.hands[4]].cell
  colony.burrow.time = 500.0
  for _ in 0..10 { chain.plan(cell_at(20, 6), edit colony) }
  expect colony.burrow.sites[last].last_used == 500.0
}

test "a chain's way to its dump isn't offered to anyone else, until long after it has left" {
  // A loop that has long been idle, with a dead end off its far side.
  var colony = one_family()
  for (row, from, to) in [(6, 20, 70), (7, 60, 60), (7, 70, 70), (8, 60, 74)] {
    open_row(edit colony, row, from, to)
  }

  colony.burrow.time = 200.0
  from_nest = paths.survey(colony.burrow.earth, cell_at(20, 6))
  plug = cell_at(70, 8)
  expect offers(plug, from_nest, colony)

  var chain = Chain.new(cell_at(69, 8), edit colony)
  expect chain.route.has(plug) and chain.dump is :backfill(_, _)
  expect not offers(plug, from_nest, colony)

  chain.plan(cell_at(20, 6), edit colony)
  colony.burrow.time = 244.0
  expect not offers(plug, from_nest, colony)
  colony.burrow.time = 245.0
  expect offers(plug, from_nest, colony)
}

fn offers(cell: Cell, survey: Survey, colony: Colony) -> Bool {
  dump.on_offer(survey, colony.burrow).any(it => it is :backfill(offer, _) and offer == cell)
}

// ## Filling in

// A digger stands `from_end` steps short of a dead end, 55 steps from the nest, and takes a scoop
// whenever it can. This says where its first `scoops` went.
fn ledger_after(scoops: Int, from_end: Int) -> Ledger {
  var colony = one_family()
  open_row(edit colony, 6, 20, 75)
  place = cell_at(75 - from_end, 6)
  digger =
    colony.hire(paths.survey(colony.burrow.earth, place), :digging) else panic("all are idle")
  colony.rats[digger].go_to(place, colony.burrow)
  for _ in 0..50 * 20 { colony.step(0.05) }

  var chain = Chain.new(place, edit colony), taken = 0
  piled = colony.burrow.earth.ledger().piled
  while colony.burrow.time < 200.0 {
    if taken < scoops and not colony.has_scoop(digger) {
      take_scoop(digger, edit colony)
      taken += 1
    }

    // The walls that it's digging at are in use.
    for wall in hex.neighbors(place) { colony.burrow.tread(wall) }
    chain.step(digger, edit colony)
    colony.step(0.05)
  }

  ledger = colony.burrow.earth.ledger()
  Ledger { ..ledger, piled: ledger.piled - piled }
}

test "a chain that has begun on a dead end fills it, cell after cell, as far as its digger" {
  set_time_limit(120s)
  (from_end, scoops) = (each(2..=12), each(1..=8))
  packed = min(scoops, 2 * (from_end - 1))
  ledger = ledger_after(scoops, from_end)
  expect (ledger.carried, ledger.packed, ledger.piled) == (0, packed, scoops - packed)
}

test "a tunnel that a hand has just run through isn't disused" {
  var colony = one_family()
  open_row(edit colony, 6, 20, 75)
  colony.burrow.time = 200.0
  (place, halfway) = (cell_at(70, 6), cell_at(45, 6))
  digger =
    colony.hire(paths.survey(colony.burrow.earth, place), :digging) else panic("all are idle")
  var chain = Chain.new(place, edit colony)
  expect colony.burrow.is_disused(halfway) and not chain.route.has(halfway)

  while chain.hands.is_empty() {
    chain.step(digger, edit colony)
    colony.step(0.05)
  }

  expect not colony.burrow.is_disused(halfway)
}

// A forager walks a way through at 400 seconds, and at 490 a hand may run through it to its chain.
test "a way through stays open for 100 seconds after a forager, and for 45 after a hauler" {
  (has_hauler, kept_for) = each((false, 100.0), (true, 135.0))
  var colony = one_family()
  open_row(edit colony, 6, 20, 75)
  (forager, way) = (1, cell_at(45, 6))
  colony.rats[forager].go_to(way, colony.burrow)
  while not colony.rats[forager].is_at(way, colony.burrow) { colony.step(0.05) }
  colony.burrow.time = 400.0
  colony.rats[forager].go_to(cell_at(20, 6), colony.burrow)
  colony.rats[forager].step(edit colony.burrow, 20)

  if has_hauler {
    colony.burrow.time = 490.0
    var chain = Chain.new(cell_at(70, 6), edit colony)
    while chain.hands.is_empty() {
      chain.step(0, edit colony)
      colony.rats[(chain.hands + chain.recruits)[0]].step(edit colony.burrow, 0.05)
    }
  }

  colony.burrow.time = 400.0 + kept_for - 0.01
  expect not colony.burrow.is_disused(way)
  colony.burrow.time = 400.0 + kept_for
  expect colony.burrow.is_disused(way)
}

// ## Jams

// A hand that's `steps` back from the digger.
data Hand { steps: u8, is_full: Bool } where steps <= 40

// A digger has just taken a scoop, at the end of a tunnel that winds 175 steps from the nest. If it
// `has_vent`, there's also a hole 15 steps away, with a very high rim. All of it is in use.
fn seconds_to_pass_scoop(hands: [Hand], has_vent: Bool) -> F64 {
  var colony = one_family()
  for (row, from, to) in [(6, 20, 60), (10, 5, 60), (14, 5, 70)] {
    open_row(edit colony, row, from, to)
  }

  for row in 7..10 { open_row(edit colony, row, 60, 60) }
  for row in 11..14 { open_row(edit colony, row, 5, 5) }
  if has_vent {
    for row in 0..14 { open_row(edit colony, row, 70, 70) }
  }

  // The earth from a sealed cave makes the rim.
  for row in 25..hex.rows { open_row(edit colony, row, 0, 83) }
  for edit site in colony.burrow.sites { site.last_used = 1000.0 }

  end = cell_at(69, 14)
  survey = paths.survey(colony.burrow.earth, end)
  places = [Hand { steps: 0, is_full: true }] + hands
  var ids = List<RatId>()
  for place in places {
    id = colony.hire(survey, :hauling) else panic("a family has eleven idle")
    colony.rats[id].go_to(end - Int(place.steps), colony.burrow)
    ids.push(id)
  }

  for _ in 0..50 * 20 { colony.step(0.05) }
  for k, place in places {
    if place.is_full { take_scoop(ids[k], edit colony) }
  }

  var chain = Chain { ..Chain.new(end, edit colony), hands: ids[1..] }
  start = colony.burrow.time
  while colony.has_scoop(ids[0]) and colony.burrow.time < start + 200.0 {
    chain.step(ids[0], edit colony)
    colony.step(0.05)
  }

  colony.burrow.time - start
}

fn take_scoop(id: RatId, edit colony: Colony) {
  for wall in hex.neighbors(colony.burrow.earth.bodies[id].cell) {
    if colony.burrow.earth.dig(id, wall) { return }
  }

  panic("there's a wall within reach")
}

// That leaves a digger time to gnaw the hardest soil, on an empty stomach and in a drought, within
// the minute.
const longest_wait = 42.0

test "a full chain doesn't keep its digger waiting while it hauls to a far hole" {
  full = Hand { steps: 1, is_full: true }
  expect seconds_to_pass_scoop([full, full, full, full, full], true) < longest_wait
}

test "a free hand at the back of a long chain doesn't leave its digger waiting" {
  (full, free) = (Hand { steps: 1, is_full: true }, Hand { steps: 4, is_full: false })
  expect seconds_to_pass_scoop([full, full, full, full, full, free], false) < longest_wait
}

type Hands = List<Hand> where 1 <= it.size <= most_hands

test "wherever the hands are, and whichever are full, the digger isn't kept waiting" (
  hands: Hands,
) {
  set_time_limit(120s)
  expect seconds_to_pass_scoop(hands, true) < longest_wait
}

import ../world {
  World, desert_with_families, off_duty, make_leaver, send_someone, starve_west, step_fed, stock,
  wait_for,
}
import ./leaving

fn members(world: World) -> List<Int> { world.colony.families.map(family => family.members) }

// It's in no crew on the way, and ends up off duty in its family's nest within two minutes.
fn expect_arrival(id: RatId, edit world: World, sent_at: F64) {
  while world.colony.rats[id].role == :moving {
    step_fed(edit world)
    expect world.time() - sent_at < 120.0 and not world.colony.has_scoop(id)
    expect not world.crews.any(it => (it.chain.hands + it.chain.recruits + [it.digger]).has(id))
  }

  rat = world.colony.rats[id]
  expect rat.role == :resting
  expect world.colony.families[rat.family].nest.has(rat.body(world.colony.burrow).cell)
}

fn expect_refused(id: RatId, to: Size, edit world: World, why: Refusal) {
  before = copy world
  expect world.send(id, to) == why
  expect world.colony.rats == before.colony.rats and world.colony.families == before.colony.families
  expect world.colony.burrow == before.colony.burrow and world.crews == before.crews
}

test "an off-duty worker changes family at once, walks to its new nest, and works again" {
  set_time_limit(120s)
  var world = desert_with_families([20, 17, 14])
  id = off_duty(0, edit world)
  (census, born) = (world.colony.burrow.earth.census(), world.colony.count_of(:born))
  expect world.send(id, 1) is none
  expect members(world) == [19, 18, 14] and world.colony.rats[id].family == 1

  expect_arrival(id, edit world, world.time())
  expect world.colony.burrow.earth.census() == census and world.colony.count_of(:born) == born
  _ = wait_for(edit world, rat => rat.id == id and rat.role == :hauling)
}

test "a mover takes no food along, and eats from its new larder at once" {
  set_time_limit(120s)
  var world = desert_with_families([20, 17, 14])
  id = off_duty(0, edit world)
  for family in [0, 2] { stock(edit world, family, 10.0) }
  expect world.send(id, 2) is none

  // Nobody digs or forages.
  var colony = copy world.colony
  for _ in 0..60 * 20 {
    step(id, edit colony)
    colony.step(0.05)
  }

  expect (colony.families[0].larder - 6.2).abs() < 0.0001
  expect (colony.families[2].larder - 7.0).abs() < 0.0001
}

test "a queen, a pup, a forager, a digger, a leaver and a mover are refused, and nothing changes" {
  set_time_limit(120s)
  var world = desert_with_families([20, 17, 14])
  stock(edit world, 0, 20.0)
  while not world.colony.rats.any(rat => rat.role == :pup) { world.step(0.05) }
  pup = wait_for(edit world, rat => rat.role == :pup)
  for (id, why) in [
    (0, Refusal.queen),
    (pup, Refusal.pup),
    (1, Refusal.forager),
    (world.crews[0].digger, Refusal.digger),
  ] {
    expect_refused(id, (world.colony.rats[id].family + 1) % 3, edit world, why)
  }

  mover = off_duty(0, edit world)
  expect_refused(mover, 0, edit world, :own_nest)
  expect world.send(mover, 2) is none
  world.run(1)
  for to in [0, 1] { expect_refused(mover, to, edit world, :on_its_way) }

  leaver = off_duty(0, edit world)
  make_leaver(edit world, leaver)
  expect_refused(leaver, 1, edit world, :leaver)
  _ = wait_for(edit world, rat => rat.id == leaver and not rat.is_here())
  expect_refused(leaver, 1, edit world, :leaver)
}

test "a move can take a family down to ten or up to 24, and no further" {
  set_time_limit(120s)
  var world = desert_with_families([11, 23, 17])
  expect world.send(off_duty(0, edit world), 1) is none
  expect members(world) == [10, 24, 17]
  expect_refused(off_duty(0, edit world), 2, edit world, :too_few)
  expect_refused(off_duty(2, edit world), 1, edit world, :too_many)
}

test "nobody is sent to a nest that no tunnel leads to" {
  var world = World.new(1)
  expect_refused(14, each(1, 2), edit world, :no_tunnel)
}

fn crews_of(family: Size, world: World) -> Int { world.crews.count(crew => crew.family == family) }

fn idle_in(family: Size, world: World) -> Int {
  world.colony.rats.count(rat => rat.family == family and rat.role == :resting)
}

test "the old family keeps its crews, and the new one gains one as soon as it has three idle" {
  set_time_limit(120s)
  var world = desert_with_families([21, 20, 13])
  while crews_of(0, world) < 3 { step_fed(edit world) }
  id = off_duty(0, edit world)
  expect crews_of(2, world) == 1
  expect world.send(id, 2) is none

  while idle_in(2, world) < 3 {
    expect crews_of(2, world) == 1 and world.time() < 1500.0
    step_fed(edit world)
  }

  step_fed(edit world)
  expect crews_of(2, world) == 2
  for _ in 0..60 * 20 { step_fed(edit world) }
  expect crews_of(0, world) == 3 and members(world) == [20, 20, 14]
}

// ## Hands

fn wait_for_crew(edit world: World, is_wanted: fn(Crew, Colony) -> Bool) -> Crew {
  loop {
    if world.crews.first_where(crew => is_wanted(crew, world.colony)) is some(crew) { return crew }
    expect world.time() < 1500.0
    step_fed(edit world)
  }
}

fn line_behind(digger: RatId, world: World) -> List<RatId> {
  crew = world.crews.first_where(it => it.digger == digger) else panic("it's still a digger")
  crew.chain.hands + crew.chain.recruits
}

test "the second of four hands passes its scoop to the third and goes, and the rest carry on" {
  set_time_limit(120s)
  var world = desert_with_families([20, 17, 14])
  crew = wait_for_crew(edit world, (it, colony) => {
    [_, second, _, _] = it.chain.hands else return false
    colony.rats[second].family == 1 and colony.has_scoop(second)
  })

  (hands, sent_at) = (crew.chain.hands, world.time())
  expect world.send(hands[1], 0) is none
  while world.colony.has_scoop(hands[1]) {
    expect line_behind(crew.digger, world)[..4] == hands and world.time() < sent_at + 60.0
    step_fed(edit world)
  }

  expect world.colony.has_scoop(hands[2])
  step_fed(edit world)
  expect line_behind(crew.digger, world)[..3] == [hands[0], hands[2], hands[3]]

  var digging_on = copy world
  for has_scoop in [false, true] {
    while digging_on.colony.has_scoop(crew.digger) != has_scoop {
      step_fed(edit digging_on)
      expect digging_on.time() < sent_at + 60.0
    }
  }

  expect_arrival(hands[1], edit world, sent_at)
}

test "a worker that's running to join a chain turns for its new nest" {
  set_time_limit(120s)
  var world = desert_with_families([20, 17, 14])
  crew = wait_for_crew(edit world, (it, _) => not it.chain.recruits.is_empty())
  id = crew.chain.recruits[0]
  expect world.send(id, (world.colony.rats[id].family + 1) % 3) is none
  expect_arrival(id, edit world, world.time())
}

// All but one of a chain's hands are sent away, at a time when so many in the desert are off duty.
fn down_to_one_hand(edit world: World, idle: Int) -> (RatId, RatId) {
  crew = wait_for_crew(edit world, (it, colony) => {
    colony.rats.count(rat => rat.role == :resting) == idle and not colony.has_scoop(it.digger)
  })

  line = line_behind(crew.digger, world)
  for id in line[1..] {
    expect world.send(id, (world.colony.rats[id].family + 1) % 3) is none
  }

  (crew.digger, line[0])
}

test "a chain's only hand can't go while nobody is off duty" {
  set_time_limit(120s)
  var world = desert_with_families([17, 17, 14])
  (_, hand) = down_to_one_hand(edit world, 0)
  expect_refused(hand, (world.colony.rats[hand].family + 1) % 3, edit world, :needed)
}

test "a chain's only hand can go if an idle worker takes its place" {
  set_time_limit(120s)
  var world = desert_with_families([17, 17, 14])
  (digger, hand) = down_to_one_hand(edit world, 1)
  idle = wait_for(edit world, rat => rat.role == :resting)
  expect world.send(hand, (world.colony.rats[hand].family + 1) % 3) is none
  expect line_behind(digger, world).filter(id => world.colony.rats[id].role == :hauling) == [idle]
}

// ## Hunger

// The western larder is emptied ten seconds before the third drought.
const famine_start = 770.0

test "sending a worker away doesn't put off a hungry family's next leaver" {
  set_time_limit(120s)
  var world = desert_with_families([15, 17, 14])
  expect starve_west(edit world, famine_start, 790.0).is_empty()
  mover = send_someone(edit world, from: 0, to: 1)?.id else panic("somebody can go")
  expect starve_west(edit world, famine_start, 801.0) == [800] and members(world) == [13, 18, 14]
  expect world.colony.rats[mover].is_member()
}

test "nor does taking one in, and the leaver isn't the one that's on its way" {
  set_time_limit(120s)
  var world = desert_with_families([15, 17, 14])
  expect starve_west(edit world, famine_start, 799.0).is_empty()
  mover = send_someone(edit world, from: 2, to: 0)?.id else panic("somebody can go")
  expect starve_west(edit world, famine_start, 801.0) == [800] and members(world) == [15, 17, 13]
  expect world.colony.rats[mover].role == :moving
}

// The drought runs from 780 to 900, and the next begins at 1080.
test "a starving family of ten owes no leavers, and with an eleventh it loses one at its next turn" {
  set_time_limit(120s)
  (sent_at, turn) = each((790.0, 800), (845.0, 860), (930.0, 1100))
  var world = desert_with_families([10, 17, 14])
  expect starve_west(edit world, famine_start, sent_at).is_empty()
  expect send_someone(edit world, from: 1, to: 0) is not none
  expect starve_west(edit world, famine_start, 1130.0) == [turn]
}

test "a family whose spare workers are all on their way waits for one to arrive" {
  set_time_limit(120s)
  var world = desert_with_families([11, 17, 14])
  expect starve_west(edit world, famine_start, 799.0).is_empty()
  var colony = copy world.colony
  for edit rat in colony.rats {
    if rat.family == 0 and rat.role is :resting | :hauling { rat.role = :moving }
  }

  colony.burrow.time = 805.0
  leavers = copy colony.leavers
  leaving.drive_away(0, edit colony, world.crews)
  expect colony.leavers == leavers

  first = colony.rats.find_where(rat => rat.role == :moving) else panic("there are six")
  colony.rats[first].role = :resting
  leaving.drive_away(0, edit colony, world.crews)
  expect colony.leavers == leavers + [first]
}

// The figures are from the program as it was before there were moves.
test "a desert in which nobody is sent runs as it always has" {
  set_time_limit(120s)
  (seed, figures) = each(
    (1, (2267, 930, 66, 6, 102221)),
    (2, (2025, 864, 58, 2, 100400)),
    (3, (2115, 913, 60, 8, 73374)),
    (4, (2486, 992, 58, 14, 86437)),
  )

  var world = World.new(seed)
  world.run(20 * 60)
  earth = world.colony.burrow.earth
  (ledger, census) = (earth.ledger(), earth.census())
  places = earth.bodies.sum(body => Int(body.cell))
  expect (ledger.dug, ledger.packed, census.here, census.left, places) == figures
}

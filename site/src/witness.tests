// Watches a running world from outside, one step at a time. It keeps its own clocks and has its own
// limits, so it doesn't share a mistake with the marks that the animals go by.
import random
import shading { Vec2, vec2 }
import ./colony/crew { Crew }
import ./colony/paths
import ./colony/rat { RatId, Role }
import ./desert/dice
import ./desert/land
import ./rules/earth { Earth }
import ./rules/hex { Cell }
import ./world { World }

// `last_used` says when each cell was last seen in use, `last_hauled` when a hauler was last seen
// passing, and `last_free` when each crew's digger was last seen without a scoop. `visits` says
// when a digger's hands were last in each cell of the tunnel that they're filling. `sent` says
// when each animal was last sent to another nest.
type Witness {
  world: World,
  last_used: List<F64> = List.filled(hex.cell_count, 0.0),
  last_hauled: List<F64> = List.filled(hex.cell_count, 0.0),
  last_free: Map<RatId, F64> = Map(),
  visits: Map<(RatId, Cell), F64> = Map(),
  passes: Int = 0,
  famines: List<Famine> = List.filled(3, Famine {}),
  set_out: Map<RatId, F64> = Map(),
  sent: Map<RatId, F64> = Map(),
}

fn Witness.step(edit self, seconds: F32) {
  (earth, crews) = (copy @world.colony.burrow.earth, copy @world.crews)
  for crew in crews {
    if not earth.bodies[crew.digger].has_scoop { @last_free[crew.digger] = @world.time() }
  }

  (began, finds) = (@world.time(), @world.colony.count_of(:found))
  roles = @world.colony.rats.map(rat => rat.role)
  @world.step(seconds)
  @expect_everyone_counted()
  @expect_proper_leaving(roles, earth)
  @expect_leavers_on_time(roles, crews)
  @expect_proper_moving(roles, earth, @world.colony.count_of(:found) > finds)
  for cell, fill in @world.colony.burrow.earth.fills {
    if fill.packed > earth.fills[cell].packed { @expect_disused(cell, earth) }
    if fill.native < earth.fills[cell].native { @expect_no_boulder(cell) }
  }

  @expect_open_routes()
  @note_use(crews)
  @note_hands()
  @expect_scoops_in_chains()
  harvest = @world.colony.harvest
  found = harvest[harvest.size - (@world.colony.count_of(:found) - finds)..].map(it => it.cell)
  for crew in crews {
    after = copy @crew_of(crew.digger) else continue
    @expect_finds_by_touch(crew, after, found, earth)
    hands = copy after.chain.hands
    @expect_passes_in_turn(crew, hands, earth)
    @expect_same_order(crew, hands, earth, began - @last_free[crew.digger])
  }
}

// It's none if the crew has broken up.
fn Witness.crew_of(self, digger: RatId) -> Crew? {
  @world.crews.first_where(it => it.digger == digger)
}

// The viewer buries, rains and taps at random, about so many times a minute, and tries about so
// many moves.
fn Witness.watch(
  edit self,
  time: Duration,
  steps_a_second: Int,
  deeds_a_minute: Int,
  seed: Int,
  moves_a_minute: Int = 0,
) {
  var rng = random.new(seed), picks = random.stream(seed, 1)
  for _ in 0..time.ms() * steps_a_second / 1000 {
    @step(1 / F32(steps_a_second))
    if picks.below(60 * steps_a_second) < moves_a_minute {
      @send(picks.below(@world.colony.rats.size), picks.below(3))
    }

    if rng.below(60 * steps_a_second) >= deeds_a_minute { continue }
    at = vec2(dice.between(edit rng, 0, land.width), dice.between(edit rng, 0, land.depth))
    match rng.below(4) {
      0 => _ = @world.rain(at.x)
      1 => @world.tap(at)
      else => if @world.bury(at) { @expect_room_for(at) }
    }
  }
}

// ## Only a disused tunnel is packed

// A cell is in use while anyone but a hauler is in it, it has food in its wall, a digger means to
// work there, or it's on a chain's way to a volcano.
fn Witness.note_use(edit self, earlier: [Crew]) {
  colony = @world.colony
  var cells = colony.rats
    .filter(rat => rat.role is not :hauling | :gone(_))
    .map(it => it.body(colony.burrow).cell)
  for tuber in colony.harvest { cells.append(hex.neighbors(tuber.cell)) }
  for was in earlier {
    crew = @crew_of(was.digger) else continue
    if crew.course is some(course) { cells.extend([course.tip, course.face]) }
    if crew.chain.dump is :hole(_) and crew.chain.route == was.chain.route {
      cells.extend(crew.chain.route)
    }
  }

  for cell in cells { @last_used[cell] = @world.time() }
}

// A hauler uses a cell too. Only its own chain may fill that cell sooner, by backing up along its
// way to a plug, so its visit counts as soon as the chain goes another way.
fn Witness.note_hands(edit self) {
  var filling = Set<(RatId, Cell)>()
  for crew in @world.crews {
    for id in crew.chain.hands + crew.chain.recruits {
      @visits[(crew.digger, @world.colony.burrow.earth.bodies[id].cell)] = @world.time()
    }

    :backfill(plug, _) = crew.chain.dump else continue
    for cell in crew.chain.route + [plug] { filling.add((crew.digger, cell)) }
  }

  for visit, time in @visits {
    if not filling.has(visit) { @last_hauled[visit.1] = max(@last_hauled[visit.1], time) }
  }

  @visits.retain((visit, _) => filling.has(visit))
}

// The limit is thirty seconds. For a way through it's a hundred, or forty-five after a hauler. Each
// is less a step or two.
fn Witness.expect_disused(self, cell: Cell, was: Earth) {
  now = @world.colony.burrow.earth
  ways = hex.neighbors(cell).count(next => was.is_open(next) and now.is_open(next))
  (after_use, after_hauler) = if was.is_open(cell) and ways >= 2 {
    (99.9, 44.9)
  } else {
    (29.9, 29.9)
  }

  expect @world.time() - @last_used[cell] >= after_use
  expect @world.time() - @last_hauled[cell] >= after_hauler
}

// Wherever a chain is hauling to, nobody fills in its way there.
fn Witness.expect_open_routes(self) {
  for crew in @world.crews {
    expect crew.chain.route.all(cell => @world.colony.burrow.earth.is_open(cell))
  }
}

fn Witness.expect_no_boulder(self, cell: Cell) {
  at = @world.colony.burrow.point(cell)
  expect @world.soil.boulders.all(boulder => boulder.distance_to(at) > 0)
}

// ## A scoop goes through every hand in turn

fn Witness.expect_scoops_in_chains(self) {
  for id, body in @world.colony.burrow.earth.bodies {
    if not body.has_scoop { continue }
    expect @world.crews.count(crew => crew.digger == id or crew.chain.hands.has(id)) == 1
  }
}

// `crew` and `was` are from before the step, and `hands` from after it. A hand only gets a scoop
// from the one in front, and only the last gets rid of one in any other way.
fn Witness.expect_passes_in_turn(edit self, crew: Crew, hands: [RatId], was: Earth) {
  now = @world.colony.burrow.earth
  (old_line, line) = ([crew.digger] + crew.chain.hands, [crew.digger] + hands)
  gave = old_line.filter(id => was.bodies[id].has_scoop and not now.bodies[id].has_scoop)
  took = hands.filter(id => now.bodies[id].has_scoop and not was.bodies[id].has_scoop)
  for k in 1..line.size {
    (ahead, behind) = (line[k - 1], line[k])
    if gave.has(ahead) { expect took.has(behind) }
    if not took.has(behind) or gave.has(ahead) { continue }

    // The one in front may have been let go as soon as it had handed its scoop on.
    expect old_line[..old_line.find(behind) else old_line.size].any(
      id => gave.has(id) and not line.has(id)
    )
  }

  expect gave.size - took.size is 0 | 1 and not (hands.is_empty() and gave.has(crew.digger))
  @passes += took.size
}

// Hands come and go, but those that stay keep their order until the digger has held a scoop for
// fifteen seconds. Then the first that's free goes to the front, and nobody else moves.
fn Witness.expect_same_order(self, crew: Crew, hands: [RatId], was: Earth, held: F64) {
  before = crew.chain.hands.filter(id => hands.has(id))
  after = hands.filter(id => before.has(id))
  if after == before { return }
  expect held >= 15.0
  expect after[0] == before.first_where(id => not was.bodies[id].has_scoop)
  expect after[1..] == before.filter(id => id != after[0])
}

// ## A digger only knows of food that it has come to

// `found` has the cells of the tubers that were uncovered in this step. A digger learns of one only
// if it's a step at most from that tuber's wall, and always if it has just dug its way there.
fn Witness.expect_finds_by_touch(self, before: Crew, after: Crew, found: [Cell], was: Earth) {
  now = @world.colony.burrow.earth
  place = now.bodies[after.digger].cell
  around = hex.neighbors(place).filter(cell => now.is_open(cell)) + [place]
  felt = found.filter(tuber => around.any(cell => hex.touches(cell, tuber)))
  has_struck = around.any(cell => {
    cell == before.course?.face and not was.is_open(cell) and felt.any(it => hex.touches(cell, it))
  })

  if has_struck or after.last_find != before.last_find {
    expect felt.any(tuber => land.center_of(tuber) == after.last_find)
  }
}

// ## Nobody just vanishes

fn Witness.expect_everyone_counted(self) {
  colony = @world.colony
  census = colony.burrow.earth.census()
  expect 45 + colony.count_of(:born) == census.here + census.left
  expect colony.rats.all(rat => (rat.role is :gone(_)) == rat.body(colony.burrow).has_left)
  for k, family in colony.families {
    members = colony.rats.count(rat => rat.family == k and rat.role is not :leaving | :gone(_))
    expect family.members == members and 10 <= members <= 24 and family.larder >= 0.0
    expect @world.crews.any(crew => crew.family == k and colony.rats[crew.digger].role == :digging)
  }

  for crew in @world.crews { expect crew.chain.hands.size + crew.chain.recruits.size > 0 }
}

// `roles` and `was` are from before the step. Only a worker with no food in its mouth sets out. It
// never turns back or takes a scoop, and it's out of an open hole within a minute.
fn Witness.expect_proper_leaving(edit self, roles: [Role], was: Earth) {
  for id, role in roles {
    rat = @world.colony.rats[id]
    if role is :gone(_) { expect rat.role == role }
    if role == :leaving { expect rat.role is :leaving | :gone(_) }
    if role is :gone(_) or rat.role is not :leaving | :gone(_) { continue }

    if role != :leaving {
      expect role is :resting | :hauling | :digging
      @set_out[id] = @world.time()
      @famines[rat.family].leavers += 1
    }

    expect @world.time() - @set_out[id] < 60.0
    expect was.bodies[id].has_scoop or not @world.colony.has_scoop(id)
    if rat.role is :gone(_) {
      hole = was.bodies[id].cell
      expect hole < hex.columns and was.is_open(hole) and not @world.colony.has_scoop(id)
    }
  }
}

// A larder has been empty `since` then, and so many have set out in that time, in this drought. So
// many more turns were `missed` while the family was down to ten, and one more may have been.
data Famine { since: F64 = 0.0, leavers: Int = 0, missed: Int = 0, maybe_missed: Int = 0 }

fn turns_in(seconds: F64) -> Int { (max(seconds, 0.0) / 20.0).floor().to_int_clamped() }

// One for every twenty seconds, give or take a step or two, and none while there are ten left.
// `roles` and `crews` are from before the step.
fn Witness.expect_leavers_on_time(edit self, roles: [Role], crews: [Crew]) {
  now = @world.time()

  // The latest drought to have begun.
  start = ((now - 180.0) / 300.0).floor() * 300.0 + 180.0
  for k, family in @world.colony.families {
    var famine = @famines[k]
    if now - start < 1.0 { famine = Famine { since: famine.since } }
    from = max(famine.since, start)
    most = turns_in(min(now + 0.11, start + 120.0) - from)
    fewest = turns_in(min(now - 0.11, start + 120.0) - from)
    expect famine.leavers + famine.missed <= most
    if family.members == 10 {
      (famine.missed, famine.maybe_missed) =
        (max(fewest - famine.leavers, 0), most - famine.leavers)
    }

    expect famine.leavers + famine.maybe_missed >= fewest or @is_held_up(k, roles, crews)
    @famines[k] = if family.larder > 0.0 { Famine { since: now } } else { famine }
  }
}

// Moves can leave a family with nobody to spare: none idle, no crew too many, and no hand but a
// chain's only one. Then it catches up, by one leaver a step.
fn Witness.is_held_up(self, family: Size, roles: [Role], crews: [Crew]) -> Bool {
  if @sent.is_empty() { return false }
  ids = @world.colony.rats[..roles.size].filter(rat => rat.family == family).map(rat => rat.id)
  if ids.any(id => @set_out.get(id) == @world.time()) { return true }
  ids.count(id => roles[id] == :digging) * 7 < @world.colony.families[family].members
    and ids.all(id => roles[id] != :resting)
    and ids.all(id => roles[id] != :hauling or is_only_hand(id, roles, crews))
}

fn is_only_hand(id: RatId, roles: [Role], crews: [Crew]) -> Bool {
  crews.any(it => (it.chain.hands + it.chain.recruits).filter(k => roles[k] == :hauling) == [id])
}

// ## A worker that's sent gets there

// A worker is always let go, unless that would break one of the other rules. Whether a chain's only
// hand can go is left to the rule that every crew has one.
fn Witness.send(edit self, id: RatId, to: Size) {
  colony = copy @world.colony
  (rat, roles) = (colony.rats[id], colony.rats.map(it => it.role))
  survey = paths.survey(colony.burrow.earth, rat.body(colony.burrow).cell)
  may_go = rat.role is :resting | :hauling
    and to != rat.family
    and colony.families[rat.family].members > 10
    and colony.families[to].members < 24
    and survey.cells.has(colony.families[to].nest[0])
  is_needed = is_only_hand(id, roles, @world.crews)

  is_sent = @world.send(id, to) is none
  expect is_sent == may_go or (may_go and is_needed)
  expect @world.colony.rats[id].family == (if is_sent { to } else { rat.family })
  if is_sent { @sent[id] = @world.time() }
  @expect_everyone_counted()
}

// `roles` and `was` are from before the step. A mover takes no scoop and no job, and doesn't leave.
// Within two minutes it's off duty in its new nest. A find ends a step, so a crew that turns to one
// may hire it there at once.
fn Witness.expect_proper_moving(self, roles: [Role], was: Earth, has_find: Bool) {
  colony = @world.colony
  for id, role in roles {
    rat = colony.rats[id]
    if role != :moving {
      expect rat.role != :moving
      continue
    }

    expect @world.time() - @sent[id] < 120.0
    expect was.bodies[id].has_scoop or not colony.has_scoop(id)
    if rat.role == :moving { continue }
    expect rat.role == :resting or (rat.role == :hauling and has_find)
    expect not colony.has_scoop(id)
    expect colony.families[rat.family].nest.has(rat.body(colony.burrow).cell)
  }
}

// ## A tuber is only buried in free soil

fn Witness.expect_room_for(self, at: Vec2) {
  place = land.center_of(land.cell_near(at) else panic("it was buried there"))
  tubers = @world.garden.buried.tubers + @world.colony.harvest
  expect tubers.count(tuber => land.distance(land.center_of(tuber.cell), place) < 1.5) == 1
}

// ## The runs

// The page takes sixty steps a second, and skips ahead at twenty.
test "for twenty minutes, left alone or meddled with, the animals keep their rules at every step" {
  set_time_limit(240s)
  (seed, steps_a_second, deeds_a_minute) =
    each((2, 20, 0), (12, 20, 0), (1, 60, 0), (2, 60, 1), (3, 60, 20), (4, 20, 120))
  var witness = Witness { world: World.new(seed) }
  witness.watch(20m, steps_a_second, deeds_a_minute, seed)

  colony = witness.world.colony
  expect colony.count_of(:packed) > 100 and colony.count_of(:silted) > 20
  expect witness.passes > 3000
}

test "through six droughts, left alone, the animals keep their rules as they leave" {
  set_time_limit(240s)
  seed = each(5..=8)
  var witness = Witness { world: World.new(seed) }
  witness.watch(30m, 20, 0, seed)
  expect witness.set_out.size > 0
}

test "in any desert, the animals keep their rules at every step" (seed: u16, deeds_a_minute: u8) {
  set_time_limit(240s)
  var witness = Witness { world: World.new(seed) }
  witness.watch(4m, 20, deeds_a_minute, seed)
}

test "through four droughts, however many are sent to other nests, the animals keep their rules" {
  set_time_limit(240s)
  (seed, steps_a_second, deeds_a_minute, moves_a_minute) =
    each((1, 60, 0, 10), (2, 20, 0, 60), (3, 20, 20, 200), (4, 20, 0, 1200))
  var witness = Witness { world: World.new(seed) }
  witness.watch(20m, steps_a_second, deeds_a_minute, seed, moves_a_minute: moves_a_minute)
  expect witness.sent.size > 20
}

// The living chain behind a digger. Each hand waits at its own post, takes a scoop from the one in
// front, and shuffles backward with it to the one behind. The last gets rid of it.
import shading { vec2 }
import ../rules/hex { Cell }
import ./burrow { Burrow, column_beside }
import ./colony { Colony }
import ./dump { Dump }
import ./paths
import ./rat { RatId }

// A scoop is kicked this many cells from one animal to the next.
const reach = 2
const cells_per_hand = 5
const most_hands = 7

// A chain is jammed once its digger has held the same scoop for this many seconds.
const jam_seconds = 15.0

// `route` runs from the digger to the dump, and `hands` are in the same order. `recruits` are on
// their way to join. `last_free` is when the digger was last without a scoop.
pub type Chain {
  pub readonly route: List<Cell>,
  pub readonly dump: Dump,
  pub readonly hands: List<RatId> = [],
  pub readonly recruits: List<RatId> = [],
  last_free: F64 = 0.0,
}

pub fn Chain.new(tip: Cell, edit colony: Colony) -> Chain {
  require colony.burrow.earth.is_open(tip)

  survey = paths.survey(colony.burrow.earth, tip)
  best = dump.choose(survey, colony.burrow, none)
  route = survey.path_to(best.stand())
  for cell in route { colony.burrow.sites[cell].routes += 1 }
  Chain { route, dump: best }
}

// Finds the best way to be rid of spoil from `tip`, and calls for more hands if it's a long one.
// A tip stays open because it's on its chain's route.
pub fn Chain.plan(edit self, tip: Cell, edit colony: Colony) {
  require colony.burrow.earth.is_open(tip)

  colony.burrow.tread(tip)
  survey = paths.survey(colony.burrow.earth, tip)

  // It may back up along its own route as it fills a tunnel, but never along another chain's.
  was_filling = @filling()
  for cell in @route { colony.burrow.sites[cell].routes -= 1 }
  @dump = dump.choose(survey, colony.burrow, @dump)
  @route = survey.path_to(@dump.stand())
  for cell in @route { colony.burrow.sites[cell].routes += 1 }

  // Its hands have been using whatever it leaves unfilled.
  filling = @filling()
  for cell in was_filling {
    if not filling.has(cell) { colony.burrow.haul_through(cell) }
  }

  wanted = (@route.size / cells_per_hand + 1).clamp(1, most_hands)
  if @hands.size + @recruits.size < wanted and colony.hire(survey, :hauling) is some(id) {
    @recruits.push(id)
  } else if @hands.count(id => colony.rats[id].role != :moving) > wanted + 1 {
    @release_one(edit colony)
  }
}

fn Chain.release_one(edit self, edit colony: Colony) {
  k = @hands.find_last_where(id => not colony.has_scoop(id)) else return
  release(@hands.remove(k), edit colony)
}

// It's no hauler now, so it marks its cell as anyone does. It may be hired again before its next
// step.
fn release(id: RatId, edit colony: Colony) {
  colony.burrow.tread(colony.burrow.earth.bodies[id].cell)
  if colony.rats[id].role == :hauling { colony.rats[id].role = :resting }
}

// Whether this is the one hand that it has, apart from any that are leaving or moving.
pub fn Chain.depends_on(self, id: RatId, colony: Colony) -> Bool {
  (@hands + @recruits).filter(hand => colony.rats[hand].role == :hauling) == [id]
}

// Hires an idle worker to take over from its only hand. Returns false if there's none to be had,
// or if the digger has waited too long already. Else each could be sent on before it got there.
pub fn Chain.find_relief(edit self, edit colony: Colony) -> Bool {
  if colony.burrow.time - @last_free >= jam_seconds { return false }
  survey = paths.survey(colony.burrow.earth, @route[0])
  @recruits.push(colony.hire(survey, :hauling) else return false)
  true
}

// Lets everyone go, and gives up the route.
pub fn Chain.disband(edit self, edit colony: Colony) {
  for id in replace(edit @hands, []) + replace(edit @recruits, []) { release(id, edit colony) }
  for cell in @filling() { colony.burrow.haul_through(cell) }
  for cell in replace(edit @route, []) { colony.burrow.sites[cell].routes -= 1 }
}

pub fn Chain.step(edit self, digger: RatId, edit colony: Colony) {
  @hands.retain(id => colony.rats[id].role == :hauling or colony.has_scoop(id))
  @recruits.retain(id => colony.rats[id].role == :hauling)
  if @hands.size + @recruits.size == 0 { @plan(@route[0], edit colony) }
  @keep_route(edit colony.burrow)
  @muster(edit colony)
  @clear_jam(digger, colony)

  for k, id in @hands {
    if not colony.has_scoop(id) {
      @walk_hand(id, @post(k), edit colony)
      hand_over(if k == 0 { digger } else { @hands[k - 1] }, id, edit colony)
    } else if k + 1 < @hands.size {
      @walk_hand(id, max(@post(k + 1) - reach, 0), edit colony)
    } else {
      @walk_hand(id, @route.size - 1, edit colony)
    }
  }

  if @hands.last() is some(id) and colony.has_scoop(id) { @unload(id, edit colony) }
}

// The cells that it may fill in as it backs up, which are the plug and the way there.
fn Chain.filling(self) -> List<Cell> {
  if @dump is :backfill(plug, _) { @route + [plug] } else { [] }
}

// Stops other chains from packing what this one needs. A hand marks its passing, unless it's only
// there to fill that tunnel in.
fn Chain.keep_route(self, edit burrow: Burrow) {
  burrow.tread(@route[0])
  if @dump is :hole(_) {
    for cell in @route { burrow.tread(cell) }
  }

  filling = @filling()
  for cell in filling { burrow.sites[cell].claimed_until = burrow.time + 1.0 }
  for id in @hands + @recruits {
    cell = burrow.earth.bodies[id].cell
    if not filling.has(cell) { burrow.haul_through(cell) }
  }
}

// A recruit takes its place in the chain wherever it first meets it.
fn Chain.muster(edit self, edit colony: Colony) {
  for k in reverse 0..@recruits.size {
    id = @recruits[k]
    if @place_of(id, colony) is some(place) {
      ahead = @hands.count(hand => (@place_of(hand, colony) else 0) < place)
      @hands.insert(ahead, @recruits.remove(k))
    } else {
      colony.rats[id].go_to(@route[@route.size / 2], colony.burrow)
    }
  }
}

// A gap is slow to work its way up a full chain, and loses ground whenever the route changes. So in
// a jam, the first hand that's free squeezes past the rest, and becomes the first in line.
fn Chain.clear_jam(edit self, digger: RatId, colony: Colony) {
  if not colony.has_scoop(digger) { @last_free = colony.burrow.time }
  if colony.burrow.time - @last_free < jam_seconds { return }
  free = @hands.remove(@hands.find_where(id => not colony.has_scoop(id)) else return)
  @hands.insert(0, free)
}

fn Chain.place_of(self, id: RatId, colony: Colony) -> Int? {
  @route.find(colony.burrow.earth.bodies[id].cell)
}

// Where on the route a hand waits. The last has half a stretch, since it has to unload as well.
fn Chain.post(self, hand: Int) -> Int {
  end = @route.size - 1
  min(reach + 2 * hand * max(end - reach, 0) / (2 * @hands.size - 1), end)
}

// Sets a hand walking to a place on the route. Everyone there faces the digger, whichever way
// they're going.
fn Chain.walk_hand(self, id: RatId, place: Int, edit colony: Colony) {
  if colony.rats[id].is_bound_for(@route[place], colony.burrow) { return }
  is_backing = @place_of(id, colony) is some(now) and now < place
  colony.rats[id].go_to(@route[place], colony.burrow, is_backing: is_backing)
}

fn hand_over(giver: RatId, taker: RatId, edit colony: Colony) {
  if not colony.is_ready(giver) or not colony.is_ready(taker) { return }
  if colony.burrow.earth.pass(giver, taker) {
    colony.rats[giver].begin(:kicking, 0.2)
    colony.rats[taker].begin(:gathering, 0.25)
  }
}

fn Chain.unload(edit self, id: RatId, edit colony: Colony) {
  if not colony.is_ready(id) or not colony.rats[id].is_at(@dump.stand(), colony.burrow) { return }
  match @dump {
    :hole(cell) => kick_out(id, cell, edit colony)
    :backfill(cell, stand) => {
      // Other chains have been packing too, so this plug may no longer be a safe one.
      offers = dump.on_offer(paths.survey(colony.burrow.earth, @route[0]), colony.burrow)
      if offers.any(it => it is :backfill(safe, _) and safe == cell) {
        pack(id, cell, stand, edit colony)
      }

      @plan(@route[0], edit colony)
    }
  }
}

fn kick_out(id: RatId, hole: Cell, edit colony: Colony) {
  if not colony.burrow.earth.kick_out(id, column_beside(hole, colony.rng.below(99))) { return }
  colony.rats[id].facing = vec2(0, 1)
  colony.rats[id].begin(:kicking, 0.6)
  colony.note(:kicked, colony.burrow.point(hole))
}

fn pack(id: RatId, cell: Cell, stand: Cell, edit colony: Colony) {
  proved require colony.burrow.is_disused(cell)

  if not colony.burrow.pack(id, cell, stand) { return }
  colony.rats[id].begin(:kicking, 0.6)
  colony.note(:packed, colony.burrow.point(cell))
}

// Where every scoop of earth is, and where every animal is. Other modules can change an Earth only
// through these methods, so the rules here hold whatever the animals decide to try. A method that
// returns false has refused, and has changed nothing.
import ./hex { Cell, Column, share_wall, touches }
import ./tunnels { Region }

pub const scoops_per_cell = 2

pub type Scoops = Int where 0 <= it <= scoops_per_cell

// What's in one cell: earth that has never been dug, and spoil that has been packed back in.
pub data Fill { native: Scoops, packed: Scoops } where native + packed <= scoops_per_cell

pub type Fills = List<Fill> where it.size == hex.cell_count

// An animal in mid-stride is in two cells, `from` and `cell`. At rest they're the same. One that
// `has_left` is in no cell, and `cell` is the hole that it left by. It keeps its place in the list,
// so that every other animal keeps its number.
pub data Body { cell: Cell, from: Cell, has_scoop: Bool, has_left: Bool = false }

// `homes` says which cells are part of a nest or of its first shaft.
pub type Earth {
  pub readonly fills: Fills,
  pub readonly piles: List<Size>,
  pub readonly bodies: List<Body>,
  pub readonly homes: Region,
} where piles.size == hex.columns
  // No scoop is ever made or lost.
  claim @fills.sum(missing) == @bodies.sum(carried) + @fills.sum(packed) + @piles.sum()
  // No animal is ever in solid earth, and no stride jumps over any.
  claim every body in @bodies {
    touches(body.from, body.cell)
      and (body.has_left or (is_empty(@fills[body.cell]) and is_empty(@fills[body.from])))
  }
  // An animal only leaves from a hole in the surface, carrying nothing, and then does nothing more.
  claim every body in @bodies {
    if body.has_left { is_free_to_leave(body) }
  }
  claim every method {
    every i, body in old @bodies {
      if body.has_left { @bodies.get(i) == body }
    }
  }
  claim every method except [climb_out] { @bodies.count(has_left) == (old @bodies).count(has_left) }
  // A home is never packed, and never stops being one.
  claim every cell: Cell {
    if @homes[cell] { is_empty(@fills[cell]) }
  }
  claim every method except [excavate] { @homes == old @homes }
  // No tunnel is cut off from a home, or from the surface.
  claim every cell: Cell {
    if is_empty(@fills[cell]) { tunnels.has_way_out(@fills, @homes, cell) }
  }
  // Tunnels that have met are never parted.
  claim every method { tunnels.parts_nothing(old @fills, @fills) }
  // No animal vanishes, or gets anywhere but by a stride from the cell that it was in.
  claim every method {
    @bodies.size >= old @bodies.size and every i, body in old @bodies { strode(body, @bodies[i]) }
  }
  // Once there's an animal, earth only leaves a cell in the paws of one that's beside it.
  claim every method {
    every cell: Cell {
      if @scoops_in(cell) < old @scoops_in(cell) and not (old @bodies).is_empty() {
        any i, body in old @bodies {
          share_wall(body.cell, cell) and not body.has_scoop and @bodies[i].has_scoop
        }
      }
    }
  }
  // Apart from the rain's mud, it only enters a cell in the same way.
  claim every method except [wash] {
    every cell: Cell {
      if @scoops_in(cell) > old @scoops_in(cell) {
        any i, body in old @bodies {
          share_wall(body.cell, cell) and body.has_scoop and not @bodies[i].has_scoop
        }
      }
    }
  }

spec fn strode(was: Body, now: Body) -> Bool {
  now.from == was.cell or (now.from == was.from and now.cell == was.cell)
}

spec fn is_free_to_leave(body: Body) -> Bool {
  hex.row_of(body.cell) == 0 and body.from == body.cell and not body.has_scoop
}

fn has_left(body: Body) -> Bool { body.has_left }

fn missing(fill: Fill) -> Int { scoops_per_cell - fill.native }

fn packed(fill: Fill) -> Int { fill.packed }

fn carried(body: Body) -> Int {
  if body.has_scoop { 1 } else { 0 }
}

pub fn is_empty(fill: Fill) -> Bool { fill.native == 0 and fill.packed == 0 }

pub fn Earth.new() -> Earth {
  Earth {
    fills: List.filled(hex.cell_count, Fill { native: scoops_per_cell, packed: 0 }),
    piles: List.filled(hex.columns, 0),
    bodies: [],
    homes: List.filled(hex.cell_count, false),
  }
}

pub fn Earth.scoops_in(self, cell: Cell) -> Scoops { @fills[cell].native + @fills[cell].packed }

// A cell with any earth in it at all is solid.
pub fn Earth.is_open(self, cell: Cell) -> Bool { is_empty(@fills[cell]) }

pub fn Earth.is_occupied(self, cell: Cell) -> Bool {
  @bodies.any(body => not body.has_left and (body.cell == cell or body.from == cell))
}

// `dug` counts the scoops that have ever left their first place, each of them once.
pub data Ledger { dug: Int = 0, carried: Int = 0, packed: Int = 0, piled: Int = 0 }

pub fn Earth.ledger(self) -> Ledger {
  claim result.dug == result.carried + result.packed + result.piled
  claim result.carried == @bodies.count(body => body.has_scoop)
  claim result.packed == @fills.sum(fill => fill.packed) and result.piled == @piles.sum()

  Ledger {
    dug: @fills.sum(missing),
    carried: @bodies.sum(carried),
    packed: @fills.sum(packed),
    piled: @piles.sum(),
  }
}

pub data Census { here: Int = 0, left: Int = 0 }

// Every animal that there has ever been is either here or has left.
pub fn Earth.census(self) -> Census {
  claim result.here + result.left == @bodies.size
  claim result.left == @bodies.count(body => body.has_left)

  Census { here: @bodies.count(body => not body.has_left), left: @bodies.count(has_left) }
}

// ## Founding a burrow

// Opens one cell of a home, which was dug before there was any animal to watch. A home is dug from
// the surface down, and its earth is piled outside like any other.
pub fn Earth.excavate(edit self, cell: Cell, column: Column) -> Bool {
  spec is_beside_home = any next: Cell { share_wall(cell, next) and old @homes[next] }
  claim result == ((old @bodies).is_empty() and (hex.row_of(cell) == 0 or is_beside_home))
  claim if result {
    @fills == (old @fills).with_item_at(cell, Fill { native: 0, packed: 0 })
      and is_one_pile_changed(old @piles, @piles, column, old @scoops_in(cell))
      and @homes == (old @homes).with_item_at(cell, true)
      and @bodies == old @bodies
  } else {
    identical(self, old self)
  }

  if not @bodies.is_empty() { return false }
  if hex.row_of(cell) > 0 and not hex.neighbors(cell).any(next => @homes[next]) { return false }
  @piles[column] += @scoops_in(cell)
  @fills[cell] = Fill { native: 0, packed: 0 }
  @homes[cell] = true
  true
}

// Adds an animal, which is the last of `bodies`.
pub fn Earth.add_animal(edit self, cell: Cell) -> Bool {
  claim result == old @is_open(cell)
  claim if result {
    @bodies == old @bodies + [Body { cell, from: cell, has_scoop: false }]
  } else {
    identical(self, old self)
  }

  claim @fills == old @fills and @piles == old @piles

  if not @is_open(cell) { return false }
  @bodies.push(Body { cell, from: cell, has_scoop: false })
  true
}

// ## Walking

// Begins a stride into the next cell.
pub fn Earth.stride(edit self, animal: Size, to: Cell) -> Bool {
  require animal < @bodies.size
  spec body = old @bodies[animal]
  claim result
    == (not body.has_left
      and body.from == body.cell
      and share_wall(body.cell, to)
      and old @is_open(to))
  claim if result {
    @bodies == (old @bodies).with_item_at(animal, Body { ..body, cell: to })
  } else {
    identical(self, old self)
  }

  claim @fills == old @fills and @piles == old @piles

  if @bodies[animal].has_left { return false }
  (from, cell) = (@bodies[animal].from, @bodies[animal].cell)
  if from != cell or not share_wall(cell, to) or not @is_open(to) { return false }
  @bodies[animal].cell = to
  true
}

// Ends a stride, which frees the cell behind.
pub fn Earth.arrive(edit self, animal: Size) {
  require animal < @bodies.size
  spec body = old @bodies[animal]
  claim @bodies == (old @bodies).with_item_at(animal, Body { ..body, from: body.cell })
  claim @fills == old @fills and @piles == old @piles

  @bodies[animal].from = @bodies[animal].cell
}

// Takes an animal out of the hole that it's standing in, for good.
pub fn Earth.climb_out(edit self, animal: Size) -> Bool {
  require animal < @bodies.size
  spec body = old @bodies[animal]
  claim result == (not body.has_left and is_free_to_leave(body))
  claim if result {
    @bodies == (old @bodies).with_item_at(animal, Body { ..body, has_left: true })
  } else {
    identical(self, old self)
  }

  claim @fills == old @fills and @piles == old @piles

  leaver = @bodies[animal]
  if leaver.has_left or leaver.has_scoop { return false }
  if leaver.from != leaver.cell or hex.row_of(leaver.cell) != 0 { return false }
  @bodies[animal].has_left = true
  true
}

// ## Moving earth

fn Body.can_take_scoop(self) -> Bool { not @has_scoop and not @has_left }

// The same animals in the same places, but one of them has taken a scoop or given one up.
spec fn with_scoop(bodies: [Body], animal: Size, has_scoop: Bool) -> [Body] {
  require animal < bodies.size

  bodies.with_item_at(animal, Body { ..bodies[animal], has_scoop })
}

// One cell has gained so much spoil and so much undug earth, and every other is as it was.
spec fn is_one_cell_changed(was: [Fill], now: [Fill], cell: Cell, spoil: Int, undug: Int) -> Bool {
  require cell < was.size == now.size

  now[cell].packed == was[cell].packed + spoil
    and now[cell].native == was[cell].native + undug
    and now == was.with_item_at(cell, now[cell])
}

// One pile has gained so many scoops, and every other is as it was.
spec fn is_one_pile_changed(was: [Size], now: [Size], column: Column, scoops: Int) -> Bool {
  require column < was.size == now.size

  now[column] == was[column] + scoops and now == was.with_item_at(column, now[column])
}

// Takes a scoop out of the wall beside an animal. Packed spoil comes out before the earth behind
// it.
pub fn Earth.dig(edit self, animal: Size, face: Cell) -> Bool {
  require animal < @bodies.size
  spec body = old @bodies[animal]
  spec spoil = min(old @fills[face].packed, 1)
  claim result
    == (not body.has_scoop
      and not body.has_left
      and share_wall(body.cell, face)
      and not old @is_open(face))
  claim if result {
    @bodies == with_scoop(old @bodies, animal, true)
      and is_one_cell_changed(old @fills, @fills, face, -spoil, spoil - 1)
      and @piles == old @piles
  } else {
    identical(self, old self)
  }

  digger = @bodies[animal]
  if not digger.can_take_scoop() or not share_wall(digger.cell, face) or @is_open(face) {
    return false
  }

  if @fills[face].packed > 0 { @fills[face].packed -= 1 } else { @fills[face].native -= 1 }
  @bodies[animal].has_scoop = true
  true
}

// Whether a scoop can be kicked from one cell to another, which is over one open cell at most.
pub fn Earth.is_in_reach(self, from: Cell, to: Cell) -> Bool {
  spec has_gap = any between: Cell {
    @is_open(between) and share_wall(from, between) and share_wall(between, to)
  }

  claim result == (touches(from, to) or has_gap)

  touches(from, to) or hex.neighbors(from).any(next => @is_open(next) and share_wall(next, to))
}

// Passes a scoop to the next animal in a chain.
pub fn Earth.pass(edit self, giver: Size, taker: Size) -> Bool {
  require giver < @bodies.size, taker < @bodies.size
  spec giving = old @bodies[giver]
  spec taking = old @bodies[taker]
  claim result
    == (giving.has_scoop
      and not taking.has_scoop
      and not taking.has_left
      and old @is_in_reach(giving.cell, taking.cell))
  claim if result {
    @bodies == with_scoop(with_scoop(old @bodies, giver, false), taker, true)
      and @fills == old @fills
      and @piles == old @piles
  } else {
    identical(self, old self)
  }

  if not @bodies[giver].has_scoop or not @bodies[taker].can_take_scoop() { return false }
  if not @is_in_reach(@bodies[giver].cell, @bodies[taker].cell) { return false }
  @bodies[giver].has_scoop = false
  @bodies[taker].has_scoop = true
  true
}

// Whether a cell can take a scoop without burying anyone, spoiling a home or blocking the only way
// to somewhere.
pub fn Earth.has_room(self, cell: Cell) -> Bool {
  spec is_free = @scoops_in(cell) < scoops_per_cell and not @is_occupied(cell) and not @homes[cell]
  claim result == (is_free and (not @is_open(cell) or tunnels.has_way_round(@fills, cell)))

  if @scoops_in(cell) == scoops_per_cell or @is_occupied(cell) or @homes[cell] { return false }
  not @is_open(cell) or tunnels.finds_way_round(@fills, cell)
}

// Packs an animal's scoop into the cell beside it.
pub fn Earth.pack(edit self, animal: Size, cell: Cell) -> Bool {
  require animal < @bodies.size
  spec body = old @bodies[animal]
  claim result == (body.has_scoop and share_wall(body.cell, cell) and old @has_room(cell))
  claim if result {
    @bodies == with_scoop(old @bodies, animal, false)
      and is_one_cell_changed(old @fills, @fills, cell, 1, 0)
      and @piles == old @piles
  } else {
    identical(self, old self)
  }

  packer = @bodies[animal]
  if not packer.has_scoop or not share_wall(packer.cell, cell) { return false }
  if not @has_room(cell) { return false }
  @fills[cell].packed += 1
  @bodies[animal].has_scoop = false
  proof if old @is_open(cell) { tunnels.plug_parts_nothing(old @fills, @fills, cell) }
  true
}

// How many columns to either side a sweeper can throw a scoop.
pub const kick_range = 2

// Kicks a scoop out of a hole in the surface, onto the pile in a column nearby.
pub fn Earth.kick_out(edit self, animal: Size, column: Column) -> Bool {
  require animal < @bodies.size
  spec body = old @bodies[animal]
  spec is_near = (hex.column_of(body.cell) - column).abs() <= kick_range
  claim result == (body.has_scoop and hex.row_of(body.cell) == 0 and is_near)
  claim if result {
    @bodies == with_scoop(old @bodies, animal, false)
      and is_one_pile_changed(old @piles, @piles, column, 1)
      and @fills == old @fills
  } else {
    identical(self, old self)
  }

  sweeper = @bodies[animal]
  if not sweeper.has_scoop or hex.row_of(sweeper.cell) != 0 { return false }
  if (hex.column_of(sweeper.cell) - column).abs() > kick_range { return false }
  @piles[column] += 1
  @bodies[animal].has_scoop = false
  true
}

// A pile can stand this many scoops higher than the one beside it.
pub const steepest = 6

// Lets a scoop roll off each pile that's too steep.
pub fn Earth.slump(edit self) {
  claim @piles.sum() == old @piles.sum() and @fills == old @fills and @bodies == old @bodies

  for right in 1..hex.columns {
    left = right - 1
    if @piles[left] > @piles[right] + steepest {
      @piles[left] -= 1
      @piles[right] += 1
    } else if @piles[right] > @piles[left] + steepest {
      @piles[right] -= 1
      @piles[left] += 1
    }
  }
}

// Rain carries a scoop from a pile down into a tunnel.
pub fn Earth.wash(edit self, column: Column, cell: Cell) -> Bool {
  claim result == (old @piles[column] > 0 and old @has_room(cell))
  claim if result {
    is_one_pile_changed(old @piles, @piles, column, -1)
      and is_one_cell_changed(old @fills, @fills, cell, 1, 0)
      and @bodies == old @bodies
  } else {
    identical(self, old self)
  }

  if @piles[column] == 0 or not @has_room(cell) { return false }
  @piles[column] -= 1
  @fills[cell].packed += 1
  proof if old @is_open(cell) { tunnels.plug_parts_nothing(old @fills, @fills, cell) }
  true
}

// Which places are joined by tunnels, and whether a cell can be filled in without parting any.
import ./earth { Fill, Fills, is_empty }
import ./hex { Cell, share_wall }

// Some of the cells. It says of each one whether it's inside.
pub type Region = List<Bool> where it.size == hex.cell_count

// No tunnel leads into the region, or out of it.
pub spec fn is_sealed(region: Region, fills: Fills) -> Bool {
  every a: Cell {
    every b: Cell {
      if is_empty(fills[a]) and is_empty(fills[b]) and share_wall(a, b) { region[a] == region[b] }
    }
  }
}

// Two cells are joined if no sealed region has one of them and not the other.
pub spec fn are_joined(fills: Fills, a: Cell, b: Cell) -> Bool {
  every region: Region {
    if is_sealed(region, fills) { region[a] == region[b] }
  }
}

// Any two places that were joined still are, unless one of them has been filled in itself.
pub spec fn parts_nothing(was: Fills, now: Fills) -> Bool {
  every a: Cell {
    every b: Cell {
      if are_joined(was, a, b) and is_empty(now[a]) and is_empty(now[b]) { are_joined(now, a, b) }
    }
  }
}

// A cell is joined to the place where some home comes up to the surface.
pub spec fn has_way_out(fills: Fills, homes: Region, cell: Cell) -> Bool {
  any hole: Cell {
    homes[hole] and hex.row_of(hole) == 0 and are_joined(fills, cell, hole)
  }
}

pub spec fn plugged(fills: Fills, cell: Cell) -> Fills {
  fills.with_item_at(cell, Fill { native: 0, packed: 1 })
}

// With a plug in this cell, the tunnels on each side of it would still be joined.
pub spec fn has_way_round(fills: Fills, cell: Cell) -> Bool {
  every a: Cell {
    every b: Cell {
      if share_wall(cell, a) and is_empty(fills[a]) and share_wall(cell, b) and is_empty(fills[b]) {
        are_joined(plugged(fills, cell), a, b)
      }
    }
  }
}

// Spreads out from one side of a cell until it has come to all the others. At a dead end, there
// are no others to look for.
pub fn finds_way_round(fills: Fills, cell: Cell) -> Bool {
  claim result == has_way_round(fills, cell)

  sides = hex.neighbors(cell).filter(side => is_empty(fills[side]))
  start = sides.first() else return true
  var reached: Region = List.filled(hex.cell_count, false), queue: List<Cell> = [start], done = 0
  reached[start] = true
  while not sides.all(side => reached[side]) {
    invariant every it: Cell { reached[it] == queue.has(it) }
    invariant every it in queue {
      it != cell and is_empty(fills[it]) and are_joined(plugged(fills, cell), start, it)
    }

    invariant every k in 0..done {
      every next: Cell {
        if share_wall(queue[k], next) and is_empty(fills[next]) and next != cell { reached[next] }
      }
    }

    if done == queue.size {
      prove is_sealed(reached, plugged(fills, cell))
      return false
    }

    from = queue[done]
    for next in hex.neighbors(from) {
      if next == cell or reached[next] or not is_empty(fills[next]) { continue }
      reached[next] = true
      queue.push(next)
    }

    done += 1
  }

  true
}

pub proof fn plug_parts_nothing(was: Fills, now: Fills, cell: Cell) {
  require has_way_round(was, cell), not is_empty(now[cell])
  require every other: Cell { other == cell or now[other] == was[other] }

  claim parts_nothing(was, now)

  // Whatever is sealed off now was sealed off before, with the plug's cell on one side or other.
  prove every region: Region {
    if is_sealed(region, now) { is_sealed(with_plug(region, was, cell), was) }
  }
}

// The region, with a cell moved to the same side of its border as the tunnels beside that cell.
spec fn with_plug(region: Region, fills: Fills, cell: Cell) -> Region {
  is_inside = any side: Cell {
    share_wall(cell, side) and is_empty(fills[side]) and region[side]
  }

  region.with_item_at(cell, is_inside)
}

// The earth, and what the animals know about the tunnels that they've dug in it.
import shading { Vec2, vec2 }
import ../desert/land
import ../desert/soil { Soil }
import ../rules/earth { Earth }
import ../rules/hex { Cell, Column }
import ../rules/season
import ./line { Line }

// `point` is where the tunnel runs through a cell. A cell that's partly full was worked on from
// `mouth`, and `gnawed` goes from 0 to 1 as its next scoop is loosened. A chain claims the tunnel
// that it means to pack, and `routes` counts the chains that are hauling through a cell. A hauler's
// passing is marked in `last_hauled`, and any other use in `last_used`.
pub data Site {
  point: Vec2,
  last_used: F64 = 0.0,
  last_hauled: F64 = 0.0,
  claimed_until: F64 = 0.0,
  routes: Int = 0,
  mouth: Cell? = none,
  last_worked: F64 = 0.0,
  gnawed: F32 = 0,
}

pub type Burrow { pub earth: Earth, pub sites: List<Site>, pub time: F64 = 0.0 }
  where sites.size == hex.cell_count

pub fn Burrow.new() -> Burrow {
  sites = List.filled_by(hex.cell_count, cell => Site { point: land.center_of(cell) })
  Burrow { earth: Earth.new(), sites }
}

pub fn Burrow.point(self, cell: Cell) -> Vec2 { @sites[cell].point }

pub fn Burrow.tread(edit self, cell: Cell) { @sites[cell].last_used = @time }

pub fn Burrow.haul_through(edit self, cell: Cell) { @sites[cell].last_hauled = @time }

pub fn Burrow.open_neighbors(self, cell: Cell) -> List<Cell> {
  hex.neighbors(cell).filter(next => @earth.is_open(next))
}

// ## Digging

pub fn Burrow.mark_face(edit self, face: Cell, mouth: Cell, point: Vec2) {
  @sites[face].point = point
  @sites[face].mouth = mouth
  @sites[face].last_worked = @time
}

// The two ends of the hollow in a solid cell that has been gnawed at, or is only partly packed.
pub fn Burrow.nook_in(self, cell: Cell) -> (Vec2, Vec2)? {
  mouth = try @sites[cell].mouth
  if @earth.is_open(cell) or not @earth.is_open(mouth) { return none }
  left = (F32(@earth.scoops_in(cell)) - @sites[cell].gnawed) / F32(earth.scoops_per_cell)
  (@point(mouth), @point(cell).mix(@point(mouth), left))
}

// Spoil that was packed back in is looser than the earth that it replaced, in any season.
pub fn Burrow.effort_at(self, cell: Cell, soil: Soil) -> F32 {
  if @earth.fills[cell].packed > 0 { return min(soil.hardness_at(@point(cell)), 0.7) }
  soil.hardness_at(@point(cell), baked_by: season.at(@time))
}

// Loosens part of a scoop, and returns whether the digger now has all of it.
pub fn Burrow.gnaw(edit self, digger: Size, face: Cell, amount: F32) -> Bool {
  @sites[face].gnawed += amount
  if @sites[face].gnawed < 1 { return false }
  @sites[face].gnawed = 0
  @earth.dig(digger, face)
}

// ## Filling in

// How long a tunnel has to go unused before it's packed. A way through is kept for longer. Haulers
// run everywhere, so if they kept it for as long as the rest, the tunnels would spread until wild
// tubers had no room to grow.
const dead_end_seconds = 30.0
const passage_seconds = 100.0
const hauled_passage_seconds = 45.0

pub fn Burrow.is_disused(self, cell: Cell) -> Bool {
  spec site = @sites[cell]
  claim if result {
    @time - site.last_used >= 30.0 and @time - site.last_hauled >= 30.0 and site.routes == 0
  }

  claim if result and @is_way_through(cell) {
    @time - site.last_used >= 100.0 and @time - site.last_hauled >= 45.0
  }

  (unused, unhauled) = (@time - @sites[cell].last_used, @time - @sites[cell].last_hauled)
  if @earth.homes[cell] or @sites[cell].routes != 0 { return false }
  if unused >= passage_seconds and unhauled >= hauled_passage_seconds { return true }
  unused >= dead_end_seconds
    and unhauled >= dead_end_seconds
    and (not @earth.is_open(cell) or @open_neighbors(cell).size < 2)
}

// It's open, and so are two of the cells beside it.
spec fn Burrow.is_way_through(self, cell: Cell) -> Bool {
  @earth.is_open(cell) and any a: Cell {
    any b: Cell {
      a != b
        and hex.share_wall(cell, a)
        and hex.share_wall(cell, b)
        and @earth.is_open(a)
        and @earth.is_open(b)
    }
  }
}

// Packs a scoop into a cell from `mouth`, and returns whether it went in.
pub fn Burrow.pack(edit self, packer: Size, cell: Cell, mouth: Cell) -> Bool {
  proved require @is_disused(cell)

  if not @earth.pack(packer, cell) { return false }
  @mark_face(cell, mouth, @point(cell))
  true
}

// Washes a scoop from a pile into a cell through `mouth`, and returns whether it went in.
pub fn Burrow.wash(edit self, column: Column, cell: Cell, mouth: Cell) -> Bool {
  proved require @is_disused(cell)

  if not @earth.wash(column, cell) { return false }
  @mark_face(cell, mouth, @point(cell))
  true
}

// ## Founding

pub const nest_radii = vec2(3.6, 1.25)

// Hollows out a nest, with a shaft that comes up `lean` units to one side. Returns the nest's
// cells.
pub fn Burrow.found_nest(edit self, middle: Cell, lean: F32) -> List<Cell> {
  claim result.has(middle) and every cell in result { @earth.homes[cell] }
  claim every cell: Cell {
    if old @earth.homes[cell] { @earth.homes[cell] }
  }

  center = land.center_of(middle)
  shaft = Line.toward(center + vec2(lean.clamp(-1, 1), 0), vec2(center.x + lean, 0))

  var shaft_cells = List<Cell>()
  foot = land.cell_near(shaft.origin) else panic("a nest is well inside the world")
  var tip = foot
  while hex.row_of(tip) > 0 {
    tip = shaft.cell_after(tip) else panic("a shaft comes up inside the world")
    @sites[tip].point = shaft.point_in(tip)
    shaft_cells.push(tip)
  }

  // It's dug down the shaft, and then outward from the foot of that.
  chamber = chamber_around(middle)
  outward = chamber.sorted_by(cell => land.distance(land.center_of(cell), land.center_of(foot)))
  @dig_home(shaft_cells.reversed() + outward, tip, chamber + shaft_cells)
  chamber
}

fn chamber_around(middle: Cell) -> List<Cell> {
  claim result.has(middle)

  var chamber = List<Cell>()
  for cell in 0..hex.cell_count {
    invariant cell <= middle or chamber.has(middle)

    offset = (land.center_of(cell) - land.center_of(middle)) / nest_radii
    if cell == middle or offset.length() < 1 { chamber.push(cell) }
  }

  chamber
}

// Opens the cells in order. Their spoil is thrown from the hole in the order of `throws`.
fn Burrow.dig_home(edit self, cells: [Cell], hole: Cell, throws: [Cell]) {
  claim every cell in cells { @earth.homes[cell] }
  claim every cell: Cell {
    if old @earth.homes[cell] { @earth.homes[cell] }
  }

  for cell in cells {
    column = column_beside(hole, throws.find(cell) else panic("every cell has its throw"))
    if not @earth.excavate(cell, column) { panic("a home is in one piece, and has nobody in it") }
  }
}

// Spoil lands on either side of a hole by turns, and most of it lands close.
pub fn column_beside(hole: Cell, throw: Int) -> Column {
  offsets = [-1, 1, 0, -1, 1, -2, 2]
  (hex.column_of(hole) + offsets[throw.floor_mod(offsets.size)]).clamp(0, hex.columns - 1)
}

// How each animal's body lies in its tunnel. The colony only knows where its shoulders are.
import shading { Vec2, exp, vec2 }
import ../colony/burrow { Burrow }
import ../colony/rat { Rat }
import ../desert/land
import ../rules/hex { Cell }

// The body's joints, as offsets from the shoulders. `belly` is 1 if it's clockwise from the nose,
// and otherwise -1. `load` is where its scoop is, which goes from its nose to behind its feet.
pub data Puppet { nose: Vec2, waist: Vec2, rump: Vec2, load: Vec2, belly: F32 = 1 }

pub fn Puppet.of(rat: Rat, burrow: Burrow) -> Puppet {
  size = rat.size()
  stretch = if rat.act == :gnawing { hollow_ahead(rat, burrow) } else { Vec2.zero() }
  (nose, lean) = (stretch + rat.facing * min(0.52 * size, 0.55), stretch.length())
  waist = 0.45 * size - lean * 0.85
  Puppet {
    nose,
    load: if rat.body(burrow).has_scoop { trail(rat, burrow, 1.7) } else { nose },
    waist: if waist > 0 { trail(rat, burrow, waist) } else { stretch.normalize_or_zero() * -waist },
    rump: trail(rat, burrow, 1.4 * size - lean * 0.7),
  }
}

// A digger stretches forward into the hollow that it's making.
fn hollow_ahead(rat: Rat, burrow: Burrow) -> Vec2 {
  cell = rat.body(burrow).cell
  hollows = hex.neighbors(cell)
    .filter(next => burrow.sites[next].mouth == cell)
    .filter_map(next => burrow.nook_in(next))
    .map(((from, to)) => to - from)
    .filter(hollow => hollow.dot(rat.facing) > 0)
  hollows.max_by(hollow => hollow.dot(rat.facing)) else Vec2.zero()
}

// Eases toward the pose that the tunnel calls for, and rolls over to keep its feet underneath.
pub fn Puppet.follow(edit self, rat: Rat, burrow: Burrow, seconds: F32) {
  (wanted, lag) = (Puppet.of(rat, burrow), exp(-seconds * 16))
  @nose = wanted.nose.mix(@nose, lag)
  @waist = wanted.waist.mix(@waist, lag)
  @rump = wanted.rump.mix(@rump, lag)
  @load = wanted.load.mix(@load, exp(-seconds * 10))

  across = (@nose - @rump).normalize_or_zero().x
  if across * @belly < -0.2 { @belly = -@belly }
}

// The place that's `length` behind an animal's shoulders, going by the tunnel. A body that's backed
// into a dead end bunches up.
fn trail(rat: Rat, burrow: Burrow, length: F32) -> Vec2 {
  (body, shoulders) = (rat.body(burrow), rat.position(burrow))
  is_backing = (burrow.point(body.cell) - burrow.point(body.from)).dot(rat.facing) < 0
  var cell = if is_backing { body.cell } else { body.from }
  var at = shoulders, way = -rat.facing, left = length
  for _ in 0..5 {
    gap = land.distance(at, burrow.point(cell))
    if gap >= left { return at.mix(burrow.point(cell), left / gap) - shoulders }
    (at, left) = (burrow.point(cell), left - gap)

    // Above a hole there's the chimney of its volcano.
    if hex.row_of(cell) == 0 and way.y < 0 { return at + vec2(0, -left) - shoulders }
    cell = straightest_from(cell, way, burrow) else break
    way = (burrow.point(cell) - at).normalize_or_zero()
  }

  at + way * min(left, 0.5) - shoulders
}

fn straightest_from(cell: Cell, way: Vec2, burrow: Burrow) -> Cell? {
  burrow.open_neighbors(cell)
    .filter(next => alignment(cell, next, way, burrow) > -0.2)
    .max_by(next => alignment(cell, next, way, burrow))
}

fn alignment(cell: Cell, next: Cell, way: Vec2, burrow: Burrow) -> F32 {
  (burrow.point(next) - burrow.point(cell)).normalize_or_zero().dot(way)
}

// A straight course through the honeycomb. The cells along it zigzag, so each one remembers the
// point where the line crossed it, and tunnels and animals are drawn through those points.
import shading { Vec2 }
import ../desert/land
import ../rules/hex { Cell }

// `heading` has a length of 1.
pub data Line { origin: Vec2, heading: Vec2 }

pub fn Line.toward(origin: Vec2, target: Vec2) -> Line {
  Line { origin, heading: (target - origin).normalize_or_zero() }
}

pub fn Line.at(self, distance: F32) -> Vec2 { @origin + @heading * distance }

// Of the cells ahead of `tip`, the one that's closest to the line.
pub fn Line.cell_after(self, tip: Cell) -> Cell? {
  ahead = hex.neighbors(tip)
    .filter(next => (land.center_of(next) - land.center_of(tip)).dot(@heading) > 0.45)
  ahead.min_by(next => @heading.cross(land.center_of(next) - @origin).abs())
}

// The point in a cell that's closest to the line.
pub fn Line.point_in(self, cell: Cell) -> Vec2 {
  center = land.center_of(cell)
  aside = @heading.cross(center - @origin).clamp(-0.5, 0.5)
  center - @heading.perpendicular() * aside
}

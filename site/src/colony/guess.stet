// How a blind digger chooses a heading. It has the feel of the soil, the places where its family
// has found food before, and the way that it wants to go, which may be toward a thump. There's
// nothing else to go on.
import shading { Vec2, direction, exp }
import ../desert/land
import ../desert/soil { Soil }
import ./line { Line }

// Tunnels stay this far under the surface, away from the heat, unless they're meant to come up.
pub const ceiling: F32 = 2

pub fn is_barred(soil: Soil, at: Vec2, may_surface: Bool = false) -> Bool {
  is_inside = 0.6 < at.x < land.width - 0.6 and at.y < land.depth - 0.8
  not is_inside or soil.is_rock(at) or (at.y < ceiling and not may_surface)
}

// The ring of a bite tells how hard the next few body lengths are. It's none if the way is barred.
fn effort_along(line: Line, soil: Soil, may_surface: Bool) -> F32? {
  if is_barred(soil, line.at(1), may_surface) or is_barred(soil, line.at(2), may_surface) {
    return none
  }

  (soil.hardness_at(line.at(1)) + soil.hardness_at(line.at(2.5)) + soil.hardness_at(line.at(4))) / 3
}

// The turns to try, in radians. A tie goes to the earlier one.
const turns: [F32; _] = [0, 0.35, -0.35, 0.7, -0.7, 1.05, -1.05, 1.4, -1.4]

// A straight tunnel never passes the same ground twice, so a turn has to earn its cost.
fn cost_of_turning(angle: F32) -> F32 {
  if angle == 0 { 0 } else { 0.08 + angle * angle * 0.8 }
}

// The course to dig, which is the wanted one unless the soil is much easier to one side.
pub fn steer(wanted: Line, soil: Soil, may_surface: Bool = false) -> Line? {
  options = turns.filter_map(angle => {
    line = Line { ..wanted, heading: wanted.heading.rotate(direction(angle)) }
    (line, (try effort_along(line, soil, may_surface)) + cost_of_turning(angle))
  })

  (try options.min_by(option => option.1)).0
}

// How good a new tunnel along this line seems. Tubers grow in patches, and at much the same depth.
pub fn promise(line: Line, soil: Soil, finds: [Vec2]) -> F32? {
  effort = try effort_along(line, soil, false)
  ahead = line.at(7)
  var nearness: F32 = 0, depth_error: F32 = 0
  for find in finds {
    nearness = max(nearness, exp(-(ahead - find).length_squared() / 60))
    depth_error += (ahead.y - find.y).abs() / F32(finds.size)
  }

  nearness * 1.2 - depth_error * 0.06 - effort * 1.5
}

// An animal that has left is seen to climb out of its volcano, and trot off into the distance.
import shading { Vec2, smoothstep, vec2 }
import ../colony/burrow { Burrow }
import ../colony/rat { Rat }
import ../desert/land
import ./mole_rat { Figure }
import ./mounds { Mounds, height_at }
import ./puppets { Puppet }

// Units a second.
const pace: F32 = 3
const seconds_in_sight: F32 = 13
const leg_length: F32 = 0.45

// It's none unless the animal has left, and is still in sight.
pub fn figure(rat: Rat, burrow: Burrow, mounds: Mounds) -> Figure? {
  :gone(since) = rat.role else return none
  age = F32(burrow.time - since)
  if age >= seconds_in_sight { return none }

  (hole, run) = (rat.position(burrow), age * pace)
  size = 1 - smoothstep(seconds_in_sight - 5, seconds_in_sight, age) * 0.7
  trail = Trail { hole, way: if hole.x < land.width / 2 { 1 } else { -1 }, lift: leg_length * size }
  puppet = Puppet {
    nose: trail.at(run + 0.52 * size, mounds) - hole,
    waist: trail.at(run - 0.45 * size, mounds) - hole,
    rump: trail.at(run - 1.4 * size, mounds) - hole,
    load: Vec2.zero(),
    belly: trail.way,
  }

  Figure {
    ..Figure.of(rat, puppet, burrow),
    size,
    gait: run * 7,
    outdoors: smoothstep(seconds_in_sight, seconds_in_sight - 1.5, age),
  }
}

// Up the chimney from `hole`, and then along the ground toward the far side of the desert.
data Trail { hole: Vec2, way: F32, lift: F32 }

fn Trail.at(self, distance: F32, mounds: Mounds) -> Vec2 {
  climb = @hole.y + height_at(mounds.heights, @hole.x) + @lift
  if distance < climb { return @hole - vec2(0, distance) }
  x = @hole.x + @way * (distance - climb)
  vec2(x, -height_at(mounds.heights, x) - @lift)
}

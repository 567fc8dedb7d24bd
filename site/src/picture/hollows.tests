import ../world { World }
import ./paint { to_stroke }
import ./puppets { Puppet }

test "every animal is drawn inside a tunnel that's drawn, from its nose to its rump" {
  set_time_limit(120s)
  var world = World.new(each(1, 2))
  for _ in 0..120 {
    world.run(5)
    burrow = world.colony.burrow
    open = hollows_of(burrow, Mounds.new()).filter(hollow => not hollow.is_packed)
    for rat in world.colony.rats {
      if not rat.is_here() { continue }
      puppet = Puppet.of(rat, burrow)
      for joint in [Vec2.zero(), puppet.nose, puppet.waist, puppet.rump] {
        at = rat.position(burrow) + joint
        expect at.y < 0 or open.any(it => to_stroke(at, it.from, it.to) <= tunnel_radius)
      }
    }
  }
}

test "backfill fades as it settles" {
  var burrow = Burrow.new()
  burrow.time = 500.0
  burrow.mark_face(100, 101, burrow.point(100))
  expect freshness(100, burrow) == 1
  burrow.time = 1100.0
  expect freshness(100, burrow) < 0.1
}

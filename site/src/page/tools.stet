// What the viewer can do to the world.
import shading { Vec2 }
import ../world { World }

pub table Tool | label: Str | hint: Str {
  bury         | "Bury"     | "Click the soil to bury a tuber. They can't see it, so you may have to lead them there."
  rain         | "Rain"     | "Click to make it rain. Wet ground is quick to dig, and tunnels bend toward it."
  tap          | "Tap"      | "Click near a digger to fake a relative's thump, and it will dig toward the sound."
}

// Returns what to tell the viewer if it couldn't be done.
pub fn Tool.use(self, at: Vec2, edit world: World) -> Str? {
  match self {
    :bury => if not world.bury(at) { return "A tuber needs some free soil, below the crust." }
    :rain => if not world.rain(at.x) { return "It's raining there already." }
    :tap => world.tap(at)
  }

  none
}

// What the viewer can do to the world.

pub table Tool | label: Str | hint: Str {
  bury         | "Bury"     | "Click the soil to bury a tuber. They can't see it, so you may have to lead them there."
  rain         | "Rain"     | "Click to make it rain. Wet ground is quick to dig, and tunnels bend toward it."
  tap          | "Tap"      | "Click near a digger to fake a relative's thump, and it will dig toward the sound."
  watch        | "Watch"    | "Click a mole rat to follow it. Drag to look around, and scroll or pinch to zoom."
}

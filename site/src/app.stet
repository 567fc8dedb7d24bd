// The page: it steps the world 60 times a second, and draws it on each frame.
import browser
import gpu
import graphics
import ./page/lens { Lens }
import ./picture/scene { Scene }
import ./world { World }

const step_seconds = 1.0 / 60.0

var screen: HTMLCanvasElement? = none
var has_gpu: Bool? = none

// A browser may take its GPU away, as after a long sleep, and then have none for a while.
task find_gpu {
  loop {
    @has_gpu = await gpu.start()
    if @has_gpu == true {
      await gpu.lost()
      @has_gpu = none
    }

    await sleep(2s)
  }
}

task play {
  run while @has_gpu == true and @screen is some(canvas)

  var world = World.under_way(1)
  var scene = Scene.new(world)
  var last_frame = await Window.next_frame(), unspent = step_seconds / 4.0
  loop {
    now = await Window.next_frame()

    // Steps are all the same length. A hidden tab gets no frames, so the gap is limited.
    unspent = min(unspent + (now - last_frame) / 1000.0, 4.25 * step_seconds)
    last_frame = now
    while unspent >= step_seconds {
      world.step(F32(step_seconds))
      scene.follow(world, F32(step_seconds))
      unspent -= step_seconds
    }

    graphics.resize_to_display(canvas)
    lens = Lens.new(F64(canvas.client_width), F64(canvas.client_height))
    scene.draw(world, canvas, lens.camera())
  }
}

view Page() {
  <main>
    <canvas
      role="img"
      aria-label="A cutaway of desert ground, where mole rats dig tunnels."
      on.mount={@screen = element}
    ></canvas>
    if @has_gpu == false { <p>"This page needs WebGPU."</p> }
  </main>
}

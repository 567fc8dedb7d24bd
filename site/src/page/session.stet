// The page's state, and the loop that steps the world and draws it. The world itself is a local of
// that loop, so the controls leave orders for it.
import browser
import gpu
import graphics
import shading { Vec2 }
import widgets/toasts
import ../picture/scene { Scene }
import ../world { World }
import ./lens { Lens }
import ./tools { Tool }

const step_seconds = 1.0 / 60.0
pub const first_seed = 1

pub table Pace | label: Str | factor: F64 {
  paused       | "Pause"    | 0.0
  normal       | "Play"     | 1.0
  fast         | "Fast"     | 4.0
}

type Order = use_tool(Tool, Vec2) | start_over(seed: Int)

pub var has_gpu: Bool? = none
pub var tool = Tool.bury
pub var pace = Pace.normal

var screen: HTMLCanvasElement? = none
var lens = Lens.new(1.0, 1.0)
var orders: List<Order> = []

pub fn draw_on(canvas: HTMLCanvasElement) { @screen = canvas }

pub fn pick(chosen: Tool) { @tool = chosen }

pub fn set_pace(chosen: Pace) { @pace = chosen }

// x and y are in pixels.
pub fn use_tool(x: F64, y: F64) { @orders.push(:use_tool(@tool, @lens.point_under(x, y))) }

pub fn start_over() { @orders.push(:start_over(Random.below(1_000_000))) }

// A browser may take its GPU away, as after a long sleep, and then have none for a while.
task find_gpu {
  loop {
    @has_gpu = await gpu.start()
    if @has_gpu == true {
      await gpu.lost()
      @has_gpu = none
    }

    await sleep(2s)
  }
}

// Nothing is kept on the GPU from frame to frame, so the colony outlasts a lost one.
task play {
  run while @screen is some(canvas)

  var world = World.under_way(first_seed)
  var scene = Scene.new(world)
  var last_frame = await Window.next_frame(), unspent = step_seconds / 4.0
  loop {
    now = await Window.next_frame()

    // A hidden tab gets no frames, so the gap is limited.
    seconds = min((now - last_frame) / 1000.0, 4.0 * step_seconds)
    last_frame = now
    if @has_gpu != true { continue }

    for order in replace(edit @orders, []) { obey(order, edit world, edit scene) }
    unspent += seconds * @pace.factor
    while unspent >= step_seconds {
      world.step(F32(step_seconds))
      unspent -= step_seconds
    }

    scene.follow(world, F32(seconds * max(@pace.factor, 1.0)))
    graphics.resize_to_display(canvas)
    @lens = Lens.new(F64(canvas.client_width), F64(canvas.client_height))
    scene.draw(world, canvas, @lens.camera())
  }
}

fn obey(order: Order, edit world: World, edit scene: Scene) {
  match order {
    :use_tool(chosen, at) => if chosen.use(at, edit world) is some(why) { toasts.show(why) }
    :start_over(seed) => {
      world = World.under_way(seed)
      scene = Scene.new(world)
    }
  }
}

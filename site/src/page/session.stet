// The page's state, and the loop that steps the world and draws it. The world itself is a local of
// that loop, so the controls leave orders for it.
import browser
import gpu
import graphics
import page
import shading { Vec2 }
import extra/gestures { Motion }
import widgets/toasts
import ../colony/rat { RatId }
import ../picture/scene { Scene }
import ../world { World }
import ./figures { Figures }
import ./gesture { Gesture }
import ./lens { Gap, Lens }
import ./news { News }
import ./story
import ./tools { Tool }
import ./watch { Watch }

const step_seconds = 1.0 / 60.0
pub const first_seed = 1

pub table Pace | label: Str | factor: F64 {
  paused       | "Pause"    | 0.0
  normal       | "Play"     | 1.0
  fast         | "Fast"     | 4.0
}

type Order = use_tool(Tool, Vec2) | send(RatId, to: Size) | start_over(seed: Int)

pub var has_gpu: Bool? = none
pub var tool = Tool.bury
pub var pace = Pace.normal
pub var lens = Lens.new(840.0, 500.0)
pub var figures = Figures {}
pub var news = News.new()
pub var watch: Watch? = none

var screen: HTMLCanvasElement? = none
var orders: List<Order> = []

pub fn draw_on(canvas: HTMLCanvasElement) { @screen = canvas }

pub fn pick(chosen: Tool) { @tool = chosen }

pub fn set_pace(chosen: Pace) { @pace = chosen }

// x and y are in pixels.
pub fn use_tool(x: F64, y: F64) { @orders.push(:use_tool(@tool, @lens.point_under(x, y))) }

pub fn use_tool_at_aim() { @orders.push(:use_tool(@tool, @lens.aim())) }

pub fn send(id: RatId, to: Size) { @orders.push(:send(id, to)) }

pub fn start_over() { @orders.push(:start_over(Random.below(1_000_000))) }

pub fn move_view(gesture: Gesture, motion: Motion) {
  if watch.is_ended_by(gesture) { stop_watching() }
  match gesture {
    :arrow_key | :zoom_key => @lens.steer(motion)
    :drag | :pinch | :scroll =>
      @lens.move(if @watch is none { motion } else { watch.zoom_only(motion) })
  }
}

pub fn zoom_by(scale: F64) { @lens.zoom_by(scale) }

pub fn stop_watching() { @watch = none }

// A browser may take its GPU away, as after a long sleep, and then have none for a while.
task find_gpu {
  loop {
    @has_gpu = await gpu.start()
    if @has_gpu == true {
      await gpu.lost()
      @has_gpu = none
    }

    await sleep(2s)
  }
}

// Nothing is kept on the GPU from frame to frame, so the colony outlasts a lost one.
task play {
  run while @screen is some(canvas)

  var world = World.under_way(first_seed)
  var scene = Scene.new(world)
  (@figures, @news) = (Figures.of(world), News.of(world))
  var last_frame = await Window.next_frame()

  // A frame usually lasts a step or half of one, give or take a little. From zero, the total would
  // hover at a whole number of steps, and frames would jerk between taking none and taking two.
  var unspent = step_seconds / 4.0
  loop {
    now = await Window.next_frame()

    // A hidden tab gets no frames, so the gap is limited.
    seconds = min((now - last_frame) / 1000.0, 4.0 * step_seconds)
    last_frame = now
    if @has_gpu != true { continue }

    for order in replace(edit @orders, []) { obey(order, edit world, edit scene) }
    unspent += seconds * @pace.factor
    while unspent >= step_seconds {
      world.step(F32(step_seconds))
      unspent -= step_seconds
    }

    (@figures, @news) = (Figures.of(world), @news.updated(world))
    scene.follow(world, F32(seconds * max(@pace.factor, 1.0)))
    graphics.resize_to_display(canvas)
    fit_lens(F64(canvas.client_width), F64(canvas.client_height))
    if @watch is some(current) {
      @watch = current.follow(world, edit @lens, gap_between_panels(), seconds)
    } else {
      @lens.settle(seconds)
    }

    scene.draw(world, canvas, @lens.camera(), @watch?.id())
  }
}

fn fit_lens(width: F64, height: F64) {
  if width != @lens.width or height != @lens.height { @lens = @lens.resized(width, height) }
}

// The panels grow and shrink with their words, so they're measured afresh.
fn gap_between_panels() -> Gap {
  Gap {
    top: page.rect(".heading").map(it => it.y + it.height) else 0.0,
    bottom: page.rect(".toolbar")?.y else @lens.height,
  }
}

fn obey(order: Order, edit world: World, edit scene: Scene) {
  match order {
    :use_tool(:bury, at) => {
      if world.garden.buried.is_full() {
        toasts.show("The desert is full of tubers. Lead the diggers to some first.")
      } else if not world.bury(at) {
        toasts.show("A tuber needs some free soil, below the crust.")
      }
    }
    :use_tool(:rain, at) => if not world.rain(at.x) { toasts.show("It's raining there already.") }
    :use_tool(:tap, at) => world.tap(at)
    :use_tool(:watch, at) => @watch = world.colony.rat_near(at).map(id => Watch.of(id, world))
    :send(id, to) => {
      // An order just before this one may have replaced the desert.
      if @watch?.id() != id { return }
      if world.send(id, to) is some(why) { toasts.show(story.refusal(id, to, why)) }
    }
    :start_over(seed) => {
      stop_watching()
      world = World.under_way(seed)
      scene = Scene.new(world)
      (@figures, @news) = (Figures.of(world), News.of(world))
    }
  }
}

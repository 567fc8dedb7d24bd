// Which part of the world the window shows. It can be zoomed and dragged, but not off the world.
// It only leaves that to keep an animal in sight.
import shading { Camera2d, Vec2, vec2 }
import extra/gestures { Motion, Placement }
import ../desert/land

// The part that's worth showing runs from the clouds to a margin under the last row.
const top = -12.5
const bottom = 37.5

// Scales are in pixels to a unit. A narrow window shows only part of the width, so that the animals
// aren't specks.
const least_narrow_scale = 13.0
const closest_scale = 96.0

// `width` and `height` are the window's, in pixels, and the keyboard aims at the pixel `aim_x`,
// `aim_y`. The overhang is how many pixels the view has gone off the world, to follow an animal.
pub type Lens {
  pub readonly width: F64,
  pub readonly height: F64,
  pub readonly aim_x: F64,
  pub readonly aim_y: F64,
  place: Placement,
  overhang_x: F64 = 0.0,
  overhang_y: F64 = 0.0,
}

pub fn Lens.new(width: F64, height: F64) -> Lens {
  var lens = Lens {
    width: max(width, 1.0),
    height: max(height, 1.0),
    aim_x: width / 2.0,
    aim_y: height / 2.0,
    place: Placement {},
  }

  lens.place.scale = lens.widest_scale()
  lens.center_on(vec2(land.width / 2, 0))
  lens
}

fn Lens.widest_scale(self) -> F64 {
  min(@height / (bottom - top), max(@width / F64(land.width), least_narrow_scale))
}

// How many times closer it is than the widest view.
pub fn Lens.zoom(self) -> F64 { @place.scale / @widest_scale() }

pub fn Lens.can_zoom_in(self) -> Bool { @place.scale < closest_scale }

// The same view in a window of another size.
pub fn Lens.resized(self, width: F64, height: F64) -> Lens {
  var lens = Lens.new(width, height)
  lens.zoom_by(@zoom())
  lens.center_on(@center())
  lens
}

pub fn Lens.move(edit self, motion: Motion) {
  @place.follow(motion, @widest_scale(), max(closest_scale, @widest_scale()))
  @keep_on_world()
}

pub fn Lens.zoom_by(edit self, scale: F64) {
  @move(Motion { x: @width / 2.0, y: @height / 2.0, scale: max(scale, 0.001) })
}

pub fn Lens.center(self) -> Vec2 { @point_under(@width / 2.0, @height / 2.0) }

// The place where a tool is used from the keyboard.
pub fn Lens.aim(self) -> Vec2 { @point_under(@aim_x, @aim_y) }

// Does what a key asks for. The view follows the aim as far as it can, and then the aim goes on
// alone, up to the edge of the soil.
pub fn Lens.steer(edit self, motion: Motion) {
  wanted = @point_under(@aim_x - motion.dx, @aim_y - motion.dy)
  at = vec2(wanted.x.clamp(0.3, land.width - 0.3), wanted.y.clamp(0.5, land.depth - 0.5))
  @zoom_by(motion.scale)
  @center_on(at)
  @aim_x = @place.x + F64(at.x) * @place.scale
  @aim_y = @place.y + F64(at.y) * @place.scale
}

pub fn Lens.center_on(edit self, at: Vec2) {
  @place.x = @width / 2.0 - F64(at.x) * @place.scale
  @place.y = @height / 2.0 - F64(at.y) * @place.scale
  @keep_on_world()
}

// The band of the window that's between the panels, in pixels from its top.
pub data Gap { top: F64, bottom: F64 }

// An animal that's followed is kept this many units from a panel or a side of the window, if
// there's room.
const elbow_room = 3.0

// Glides toward the view that's centered on an animal. Where a panel or a side of the window would
// hide some of it in that view, the view is shifted, even past the edge of the world.
pub fn Lens.follow(edit self, at: Vec2, gap: Gap, seconds: F64) {
  var goal = Lens { ..self, overhang_x: 0.0, overhang_y: 0.0 }
  goal.center_on(at)
  (x, y, margin) = (F64(at.x) * @place.scale, F64(at.y) * @place.scale, elbow_room * @place.scale)
  @glide_to(
    well_between(goal.place.x + x, 0.0, @width, margin) - x,
    well_between(goal.place.y + y, gap.top, gap.bottom, margin) - y,
    seconds,
  )
}

fn well_between(pixel: F64, low: F64, high: F64, margin: F64) -> F64 {
  middle = (low + high) / 2.0
  pixel.clamp(min(low + margin, middle), max(high - margin, middle))
}

// Glides back onto the world, once there's no animal to follow.
pub fn Lens.settle(edit self, seconds: F64) {
  (x, y) = @nearest_on_world(@place.x, @place.y)
  @glide_to(x, y, seconds)
}

fn Lens.glide_to(edit self, x: F64, y: F64, seconds: F64) {
  @place.x += (x - @place.x) * seconds * 3.0
  @place.y += (y - @place.y) * seconds * 3.0
  (world_x, world_y) = @nearest_on_world(@place.x, @place.y)
  (@overhang_x, @overhang_y) = (@place.x - world_x, @place.y - world_y)
}

// It keeps any overhang, so that a zoom or a drag doesn't make the view jump.
fn Lens.keep_on_world(edit self) {
  (x, y) = @nearest_on_world(@place.x - @overhang_x, @place.y - @overhang_y)
  (@place.x, @place.y) = (x + @overhang_x, y + @overhang_y)
}

// A window that's too wide has the world in its middle, and one that's too tall has more sky.
fn Lens.nearest_on_world(self, x: F64, y: F64) -> (F64, F64) {
  spare = @width - F64(land.width) * @place.scale
  (
    if spare > 0.0 { spare / 2.0 } else { x.clamp(spare, 0.0) },
    max(min(y, -top * @place.scale), @height - bottom * @place.scale),
  )
}

// The place in the world that's under a pixel.
pub fn Lens.point_under(self, x: F64, y: F64) -> Vec2 {
  (across, down) = @place.point_under(x, y)
  vec2(F32(across), F32(down))
}

pub fn Lens.camera(self) -> Camera2d {
  top_left = @point_under(0.0, 0.0)
  Camera2d { top_left, size: @point_under(@width, @height) - top_left }
}

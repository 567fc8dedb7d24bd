// Which part of the world the window shows.
import shading { Camera2d, Vec2, vec2 }
import extra/gestures { Placement }
import ../desert/land

// The part that's worth showing runs from the tops of the volcanoes to a margin under the last row.
const top = -12.5
const bottom = 37.5

// A narrow window shows only part of the width, so that the animals aren't specks.
const least_narrow_scale = 13.0

// `width` and `height` are the window's, in pixels.
pub type Lens { width: F64, height: F64, place: Placement }

pub fn Lens.new(width: F64, height: F64) -> Lens {
  var lens = Lens { width: max(width, 1.0), height: max(height, 1.0), place: Placement {} }
  lens.place.scale = lens.widest_scale()
  lens.place.x = (lens.width - F64(land.width) * lens.place.scale) / 2.0
  lens.place.y = lens.height - bottom * lens.place.scale
  lens
}

fn Lens.widest_scale(self) -> F64 {
  min(@height / (bottom - top), max(@width / F64(land.width), least_narrow_scale))
}

// The place in the world that's under a pixel.
pub fn Lens.point_under(self, x: F64, y: F64) -> Vec2 {
  (across, down) = @place.point_under(x, y)
  vec2(F32(across), F32(down))
}

pub fn Lens.camera(self) -> Camera2d {
  top_left = @point_under(0.0, 0.0)
  Camera2d { top_left, size: @point_under(@width, @height) - top_left }
}

// What the page's tests use to open the world, touch it, and name the colors that they see.
import shading { Vec2 }
import test_tabs { BrowserTab, TestColor, css, open_blank_tab, wait }

// At this size a unit is ten pixels, and the surface is 125 pixels down.
pub fn open_world() -> BrowserTab {
  tab = open_blank_tab()
  tab.add_gpu()
  tab.resize(840, 500)
  tab.visit("/")
  skip(tab, 17ms)
  tab
}

// The page at a size, for tests that only read its words.
pub fn open_undrawn(width: Int = 840, height: Int = 500, is_touch: Bool = false) -> BrowserTab {
  tab = open_blank_tab()
  if is_touch { tab.add_touch_screen() }
  tab.add_gpu()
  tab.set_gpu_drawing(false)
  tab.resize(width, height)
  tab.visit("/")
  tab
}

pub fn color_at(tab: BrowserTab, at: Vec2) -> TestColor {
  tab.color_at(css("canvas"), F64(at.x) * 10.0, F64(at.y) * 10.0 + 125.0)
}

pub fn click_at(tab: BrowserTab, at: Vec2) {
  tab.point_at(css("canvas"), F64(at.x) * 10.0, F64(at.y) * 10.0 + 125.0)
  tab.pointer_down()
  tab.pointer_up()
}

// Lets time pass without the cost of drawing it, and then draws a frame.
pub fn skip(tab: BrowserTab, time: Duration) {
  tab.set_gpu_drawing(false)
  wait(time)
  tab.set_gpu_drawing(true)
  wait(34ms)
  tab.set_gpu_drawing(false)
}

pub fn is_sky(color: TestColor) -> Bool { color.b > color.r and color.b > 130 }

pub fn is_ochre(color: TestColor) -> Bool {
  color.r > 130 and color.r > color.g > color.b and color.r - color.b > 70
}

pub fn is_dark(color: TestColor) -> Bool { color.r < 90 and color.g < 50 }

pub fn is_gray(color: TestColor) -> Bool { color.r > 70 and color.r - color.b < 60 }

pub fn is_pink(color: TestColor) -> Bool {
  color.r > 170 and color.b > 120 and color.r > color.g + 25
}

pub fn is_purple(color: TestColor) -> Bool { color.r > 120 and color.b > color.g + 20 }

pub fn is_cream(color: TestColor) -> Bool { color.r > 220 and color.g > 200 and color.b < 200 }

// Whether any of the pixels along a line is of the kind that's wanted.
pub fn shows_along(
  tab: BrowserTab,
  from: Vec2,
  to: Vec2,
  is_wanted: fn(TestColor) -> Bool,
) -> Bool {
  List.filled_by(13, k => from.mix(to, F32(k) / 12)).any(at => is_wanted(color_at(tab, at)))
}

pub fn is_petal(color: TestColor) -> Bool {
  color.r > 220 and (color.b < 90 or color.b > color.g + 40)
}

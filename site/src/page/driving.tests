// What the page's tests use to open the page, work its controls and read its panels.
import shading { Vec2 }
import test_tabs { BrowserTab, css, open_blank_tab, wait }
import ../colony/rat { RatId }
import ../world { World }

// ## Opening the page

// The page at a size. Drawing is slow, so it's off until `skip` asks for a frame.
pub fn open_undrawn(width: Int = 840, height: Int = 500, is_touch: Bool = false) -> BrowserTab {
  tab = open_blank_tab()
  if is_touch { tab.add_touch_screen() }
  tab.add_gpu()
  tab.set_gpu_drawing(false)
  tab.resize(width, height)
  tab.visit("/")
  tab
}

// The page at 840 by 500, with its first picture drawn.
pub fn open_world() -> BrowserTab {
  tab = open_undrawn()
  skip(tab, 17ms)
  tab
}

// ## Time

// Lets time pass without the cost of drawing it, and then draws a frame.
pub fn skip(tab: BrowserTab, time: Duration) {
  tab.set_gpu_drawing(false)
  wait(time)
  tab.set_gpu_drawing(true)
  wait(34ms)
  tab.set_gpu_drawing(false)
}

// Runs the page ahead at its fastest, to within a third of a second of a time, and pauses it.
pub fn hurry(tab: BrowserTab, from: F64, to: F64) {
  tab.click("Fast")
  tab.set_frame_rate(16)
  wait(Duration.from_ms(((to - from) * 250.0).to_int_clamped()))
  tab.click("Pause")
  tab.set_frame_rate(60)
}

// ## Clicking

// Where a place is in the widest view at 840 by 500. A unit is ten pixels there, and the surface is
// 125 pixels down.
pub fn pixel_of(at: Vec2) -> (F64, F64) { (F64(at.x) * 10.0, F64(at.y) * 10.0 + 125.0) }

pub fn click_pixel(tab: BrowserTab, x: F64, y: F64) {
  tab.point_at(css("canvas"), x, y)
  tab.pointer_down()
  tab.pointer_up()
}

pub fn click_at(tab: BrowserTab, at: Vec2) {
  (x, y) = pixel_of(at)
  click_pixel(tab, x, y)
}

// ## Watching

// Three animals of the opening desert. Bramble is a western digger, Mirage is a western worker, and
// the middle queen is called Button.
pub const bramble: RatId = 10
pub const mirage: RatId = 11
pub const middle_queen: RatId = 15

// The page is paused at its opening, and then watches an animal.
pub fn watch(tab: BrowserTab, id: RatId) {
  colony = World.under_way(1).colony
  for label in ["Pause", "Watch"] { tab.click(label) }
  wait(50ms)
  click_at(tab, colony.rats[id].position(colony.burrow))
  wait(50ms)
}

// ## Reading the panels

pub fn is_watching(tab: BrowserTab) -> Bool { tab.count(css(".portrait")) == 1 }

pub fn members_shown(tab: BrowserTab) -> List<Text> { tab.texts(css(".families b + span")) }

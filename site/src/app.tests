// These open the page on a GPU, and look for things in the picture. The same seed always gives the
// same world, so a second World says where each thing should be.
import shading { Vec2, vec2 }
import test_tabs { BrowserTab, TestColor, css, open_blank_tab, open_tab, wait }

with test_tabs

// At this size a unit is ten pixels, and the surface is 125 pixels down.
fn open_world() -> BrowserTab {
  tab = open_blank_tab()
  tab.add_gpu()
  tab.resize(840, 500)
  tab.visit("/")
  wait(50ms)
  tab
}

fn color_at(tab: BrowserTab, at: Vec2) -> TestColor {
  tab.color_at(css("canvas"), F64(at.x) * 10.0, F64(at.y) * 10.0 + 125.0)
}

fn is_sky(color: TestColor) -> Bool { color.b > color.r and color.b > 130 }

fn is_ochre(color: TestColor) -> Bool {
  color.r > 130 and color.r > color.g > color.b and color.r - color.b > 70
}

fn is_dark(color: TestColor) -> Bool { color.r < 90 and color.g < 50 }

fn is_gray(color: TestColor) -> Bool { color.r > 70 and color.r - color.b < 60 }

fn is_pink(color: TestColor) -> Bool { color.r > 170 and color.b > 120 and color.r > color.g + 25 }

test "the cutaway shows sky, soil, boulders, shafts and volcanoes" {
  set_time_limit(120s)
  (tab, world) = (open_world(), World.new(1))
  burrow = world.colony.burrow
  expect is_sky(color_at(tab, vec2(60, -11)))
  expect is_ochre(color_at(tab, vec2(30, 4)))
  expect is_gray(color_at(tab, world.soil.boulders[0].center))

  for column in 0..84 {
    if not burrow.earth.is_open(column) { continue }
    hole = burrow.point(column)
    expect is_dark(color_at(tab, hole))
    expect is_ochre(color_at(tab, vec2(hole.x - 1.2, -0.6)))
    expect is_ochre(color_at(tab, vec2(hole.x + 1.2, -0.6)))
  }
}

test "each queen lies in her nest" {
  set_time_limit(120s)
  (tab, world) = (open_world(), World.new(1))
  for family in world.colony.families { expect is_pink(color_at(tab, family.center)) }
}

test "a browser with no GPU is told what it lacks" {
  expect open_tab("/").is_visible("This page needs WebGPU.")
}

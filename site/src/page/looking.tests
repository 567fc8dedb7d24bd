// What the page's tests use to read the picture, and to name the colors that they see.
import shading { Vec2 }
import test_tabs { BrowserTab, TestColor, css }
import ./driving { pixel_of }

// ## Reading the picture

pub fn color_at(tab: BrowserTab, at: Vec2) -> TestColor {
  (x, y) = pixel_of(at)
  tab.color_at(css("canvas"), x, y)
}

// Whether any of the pixels along a line is of the kind that's wanted.
pub fn shows_along(
  tab: BrowserTab,
  from: Vec2,
  to: Vec2,
  is_wanted: fn(TestColor) -> Bool,
) -> Bool {
  List.filled_by(13, k => from.mix(to, F32(k) / 12)).any(at => is_wanted(color_at(tab, at)))
}

// ## Colors

pub fn is_sky(color: TestColor) -> Bool { color.b > color.r and color.b > 130 }

pub fn is_ochre(color: TestColor) -> Bool {
  color.r > 130 and color.r > color.g > color.b and color.r - color.b > 70
}

pub fn is_dark(color: TestColor) -> Bool { color.r < 90 and color.g < 50 }

pub fn is_gray(color: TestColor) -> Bool { color.r > 70 and color.r - color.b < 60 }

pub fn is_pink(color: TestColor) -> Bool {
  color.r > 170 and color.b > 120 and color.r > color.g + 25
}

pub fn is_purple(color: TestColor) -> Bool { color.r > 120 and color.b > color.g + 20 }

pub fn is_cream(color: TestColor) -> Bool { color.r > 220 and color.g > 200 and color.b < 200 }

pub fn is_petal(color: TestColor) -> Bool {
  color.r > 220 and (color.b < 90 or color.b > color.g + 40)
}

pub fn is_skin(color: TestColor) -> Bool { is_pink(color) and color.g - color.b < 25 }

pub fn is_unlike(a: TestColor, b: TestColor) -> Bool {
  (a.r - b.r).abs() + (a.g - b.g).abs() + (a.b - b.b).abs() > 40
}

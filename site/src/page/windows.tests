// What can be seen and read, in windows of many sizes.
import shading { vec2 }
import test_tabs { BoundingBox, BrowserTab, becomes_true, css, wait }
import ../world { World }
import ./driving {
  bramble, click_at, hurry, is_watching, members_shown, middle_queen, mirage, open_undrawn, skip,
  watch,
}
import ./lens { Lens, animal_reach }
import ./looking { is_skin }

with test_tabs

// These are the least sizes, and those on each side of a change in the style sheet.
const window_widths = [320, 361, 499, 500, 640, 641, 667, 901]
const window_heights = [256, 300, 301, 374, 375, 410, 411, 480, 481, 568, 640, 641]

// How many pixels there are to a unit, a little beyond the zoom that Watch chooses.
fn watching_scale(width: Int, height: Int) -> F64 {
  F64(height) / F64(Lens.new(F64(width), F64(height)).camera().size.y) * 2.6
}

fn is_inside(box: BoundingBox, width: Int, height: Int) -> Bool {
  box.x >= 0.0
    and box.x + box.width <= F64(width)
    and box.y >= 0.0
    and box.y + box.height <= F64(height)
}

// The refusal and the card are wholly in the window, every toast is above the card's buttons, and
// no other panel is under the card.
fn expect_readable(tab: BrowserTab, refusal: Str, width: Int, height: Int) {
  notices = tab.bounding_boxes(css(".toast"))
  expect tab.is_visible(refusal) and notices.all(it => is_inside(it, width, height))
  if not is_watching(tab) { return }

  (card, list) = (tab.bounding_box(css(".portrait")), tab.bounding_box(css(".toasts")))
  expect is_inside(card, width, height)
  for button in tab.bounding_boxes(css(".portrait button")) {
    expect is_inside(button, width, height)
    expect (notices + [list]).all(it => it.y + it.height <= button.y)
  }

  expect tab.bounding_boxes(css(".panel, .zoom button")).count(it => it.overlaps(card)) == 1
}

// Each of these returns its last refusal. Here that's a new one, and below it repeats the first.
fn refuse_three_moves(tab: BrowserTab) -> Text {
  watch(tab, mirage)
  for nest in ["middle", "middle", "eastern"] { tab.click("Send to the {nest} nest") }
  "Mirage can't go: no tunnel leads to the eastern nest yet."
}

fn refuse_three_clicks(tab: BrowserTab) -> Text {
  wait(50ms)
  for tool in ["Rain", "Bury", "Rain", "Bury"] {
    tab.click(tool)
    click_at(tab, vec2(30, -3))
  }

  "A tuber needs some free soil, below the crust."
}

// The card's shapes and the levels of crowding, by the names that style.css gives them.
type Shape = tall | strip | squat
type Crowding = roomy | one_refusal | tight | no_figures | no_news

fn shape_seen(tab: BrowserTab) -> Shape {
  words = tab.bounding_box(css(".portrait > div:first-child"))
  if tab.bounding_box(css(".send")).x > words.x + words.width { return :strip }
  if tab.bounding_box("Stop watching").y > words.y + words.height { :squat } else { :tall }
}

// There have to be several refusals up. One of two lines is under 50 pixels high if it's small.
fn crowding_seen(tab: BrowserTab) -> Crowding {
  notices = tab.bounding_boxes(css(".toast"))
  has_figures = tab.is_visible(css(".figures"))
  match (notices.size > 1, notices[0].height > 50.0, has_figures, tab.is_visible(css(".news"))) {
    (true, true, true, true) => :roomy
    (false, true, true, true) => :one_refusal
    (false, false, true, true) => :tight
    (false, false, false, true) => :no_figures
    (false, false, false, false) => :no_news
    else => panic("each level keeps what the ones before it do")
  }
}

table layout_for(width: Int, height: Int) -> (Shape, Crowding) {
  _     | 641..     => (:tall, :roomy)
  _     | 481..=640 => (:tall, :one_refusal)
  641.. | 375..=480 => (:strip, :one_refusal)
  641.. | _         => (:strip, :tight)
  500.. | 411..=480 => (:strip, :tight)
  500.. | 301..=410 => (:strip, :no_figures)
  500.. | _         => (:strip, :no_news)
  _     | 411..=480 => (:squat, :tight)
  _     | 301..=410 => (:squat, :no_figures)
  _     | _         => (:squat, :no_news)
}

// ## The panels

test "a window of any size shows the date, the families, and who has come and gone" {
  set_time_limit(240s)
  (width, height) = each((320, 568), (390, 800), (667, 375), (910, 600), (1920, 1080))
  tab = open_undrawn(width, height)
  tab.press("p")
  wait(100ms)

  families = World.under_way(1).colony.families
  expect tab.texts(css(".families b")) == ["Western", "Middle", "Eastern"]
  expect tab.texts(css(".families span"))
    == families.flat_map(it => ["{it.members} members", "{it.bites()} bites in store"])

  parts = [
    css(".news"),
    css(".date"),
    css(".families li:first-child"),
    css(".families li:last-child"),
  ]
  for part in parts[..]
      + [css("dt", text: "mole rats"), css("dt", text: "born"), css("dt", text: "have left")] {
    box = tab.bounding_box(part)
    expect tab.is_visible(part) and box.x >= 0.0 and box.x + box.width <= F64(width)
    expect box.y + box.height < F64(height) / 3.0
  }
}

test "a window 640 wide drops three of the counts, and one 360 wide drops the tools' icons" {
  set_time_limit(120s)
  tab = open_undrawn(641, 800)
  expect tab.texts(css("dt")) == ["mole rats", "born", "have left", "tubers", "meetings", "fooled"]
  tab.resize(640, 800)
  expect tab.texts(css("dt")) == ["mole rats", "born", "have left"]

  for width in [361, 360] {
    tab.resize(width, 640)
    expect tab.is_visible(css(`[aria-label="Tool"] svg`)) == (width == 361)
    expect tab.texts(css(`[aria-label="Tool"] button`)) == ["Bury", "Rain", "Tap", "Watch"]
  }
}

// ## A watched animal

test "on a phone, an animal at the bottom of the desert is clear of every panel" {
  set_time_limit(480s)
  (tab, canvas) = (open_undrawn(is_touch: true), css("canvas"))
  watch(tab, bramble)
  hurry(tab, 40.0, 138.3)
  expect tab.texts(css(".portrait h2")) == ["Bramble of the western nest"]
  expect tab.texts(css(".date")) == ["Year 1, green season, 0:42 left"]

  for (width, height) in [(320, 568), (390, 664), (390, 800), (667, 375), (844, 390)] {
    tab.resize(width, height)
    skip(tab, 3s)
    (x, unit) = (F64(width) / 2.0, watching_scale(width, height))

    // Bramble is the lowest animal in the middle of the window.
    y = List
        .filled_by(height / 8, k => F64(k) * 8.0)
        .last_where(y => is_skin(tab.color_at(canvas, x, y)))
      else panic("Bramble is in the picture")
    body = BoundingBox {
      x: x - unit * 2.0,
      y: y - unit * 2.0,
      width: unit * 4.0,
      height: unit * 3.5,
    }

    expect not tab.bounding_boxes(css(".panel")).any(panel => panel.overlaps(body))

    for corner in [1.0, F64(width) - 2.0] {
      rock = tab.color_at(canvas, corner, F64(height) - 2.0)
      expect rock.a == 255 and rock.r > 50 and rock.r > rock.g > rock.b
    }
  }
}

// The lens keeps an animal between the heading and the toolbar, if it fits.
test "from 320 by 568 or 667 by 375 up, there's room for an animal between the panels" {
  set_time_limit(480s)
  tab = open_undrawn(is_touch: each(true, false))
  watch(tab, bramble)
  for time in [40.0, 70.0, 100.0, 130.0, 160.0, 190.0] {
    hurry(tab, time, time + 30.0)
    for (width, height) in [
      (320, 568), (640, 568), (667, 375), (667, 481), (800, 375), (901, 481), (1920, 375),
    ] {
      tab.resize(width, height)
      (heading, toolbar) = (tab.bounding_box(css(".heading")), tab.bounding_box(css(".toolbar")))
      gap = BoundingBox {
        ..heading,
        y: heading.y + heading.height + 0.1,
        height: toolbar.y - heading.y - heading.height - 0.2,
      }

      expect gap.height > 2.0 * animal_reach * watching_scale(width, height)
      expect not tab.bounding_boxes(css(".panel, .zoom button")).any(panel => panel.overlaps(gap))
    }
  }
}

// ## Refusals and the card

test "in a window of any size, a click or a touch on either button says why a queen can't go" {
  set_time_limit(480s)
  (width, height, is_touch) = each(
    (320, 568, true),
    (390, 800, true),
    (667, 375, true),
    (700, 500, false),
    (1920, 1080, false),
  )

  tab = open_undrawn(is_touch: is_touch)
  watch(tab, middle_queen)
  tab.resize(width, height)
  wait(50ms)
  (members, refusal) = (members_shown(tab), "Button can't go: a queen stays with her nest.")
  labels = ["Send to the western nest", "Send to the eastern nest"]
  for label in labels {
    expect becomes_true(6s, () => not tab.is_visible(refusal))
    if is_touch { tab.tap(label) } else { tab.click(label) }
    wait(500ms)
    expect_readable(tab, refusal, width, height)
    expect members_shown(tab) == members
  }

  expect tab.bounding_box(css(".portrait")).y > F64(height) / 2.0 + 20.0
}

test "in a small window, a refusal is wholly in view, and no text is under the card" {
  set_time_limit(480s)
  is_touch = each(false, true)
  tab = open_undrawn(is_touch: is_touch)
  watch(tab, middle_queen)
  sizes: List<(Int, Int)> = if is_touch {
    [(480, 320), (568, 320)]
  } else {
    [(320, 256), (480, 270), (499, 300)]
  }

  for (width, height) in sizes {
    tab.resize(width, height)
    for label in ["Send to the western nest", "Send to the eastern nest"] {
      if is_touch { tab.tap(label) } else { tab.click(label) }
      wait(500ms)
      expect_readable(tab, "Button can't go: a queen stays with her nest.", width, height)
    }
  }
}

test "in any window from 320 by 256 up, the latest of a run of refusals can be read" {
  set_time_limit(480s)
  (is_touch, has_card) = (each(false, true), each(true, false))
  tab = open_undrawn(is_touch: is_touch)
  refusal = if has_card { refuse_three_moves(tab) } else { refuse_three_clicks(tab) }
  wait(500ms)
  for width in window_widths {
    for height in window_heights {
      tab.resize(width, height)
      expect_readable(tab, refusal, width, height)
    }
  }
}

test "each window gets the card's shape and the crowding that the table in style.css gives it" {
  set_time_limit(480s)
  tab = open_undrawn()
  _ = refuse_three_moves(tab)
  wait(500ms)
  for width in window_widths {
    for height in window_heights {
      tab.resize(width, height)
      expect (shape_seen(tab), crowding_seen(tab)) == layout_for(width, height)
    }
  }
}

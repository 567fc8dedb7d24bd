// The page as a whole.
import random { Rng }
import shading { vec2 }
import test_tabs { BoundingBox, BrowserTab, becomes_true, css, open_tab, wait }
import ./desert/land
import ./page/driving {
  bramble, click_at, click_pixel, hurry, is_watching, middle_queen, mirage, open_undrawn,
  open_world, skip, watch,
}
import ./page/lens { Lens, animal_reach }
import ./page/looking {
  color_at, is_gray, is_ochre, is_petal, is_pink, is_purple, is_skin, is_sky, is_unlike,
}
import ./page/story
import ./page/tools { Tool }
import ./picture/mounds { Mounds, height_at }
import ./rules/earth { Ledger }
import ./rules/hex
import ./world { World }

with test_tabs

test "a click buries a tuber, unless it's in the sky" {
  set_time_limit(480s)
  (tab, at) = (open_world(), land.center_of(hex.cell_at(33, 4)))
  expect is_ochre(color_at(tab, at))
  click_at(tab, at)
  skip(tab, 600ms)
  expect is_purple(color_at(tab, at))

  refusal = "A tuber needs some free soil, below the crust."
  expect not tab.is_visible(refusal)
  click_at(tab, vec2(33, -3))
  skip(tab, 50ms)
  expect tab.is_visible(refusal)
}

test "once the desert is full of tubers, a click in free soil says so" {
  set_time_limit(240s)
  tab = open_world()
  tab.click("Pause")
  var twin = World.under_way(1)
  for k in 0..27 * 12 {
    at = land.center_of(hex.cell_at(2 + k % 27 * 3, 4 + k / 27 * 2))
    if twin.bury(at) { click_at(tab, at) }
  }

  (full, crowded) = (
    "The desert is full of tubers. Lead the diggers to some first.",
    "A tuber needs some free soil, below the crust.",
  )

  wait(50ms)
  expect twin.garden.buried.tubers.size == 120 and not tab.is_visible(full)
  click_at(tab, vec2(5, 29))
  wait(50ms)
  expect tab.is_visible(full) and not tab.is_visible(crowded)
}

test "rain brings a cloud, and darkens the soil under it and nowhere else" {
  set_time_limit(120s)
  (tab, under, aside) = (open_world(), vec2(33, 1), vec2(22, 1))
  (was_under, was_aside) = (color_at(tab, under), color_at(tab, aside))
  tab.click("Rain")
  click_at(tab, under)
  skip(tab, 2s)
  expect color_at(tab, under).r < was_under.r - 40
  expect (color_at(tab, aside).r - was_aside.r).abs() < 10
  expect color_at(tab, vec2(33, -8.2)).b < 150 and is_sky(color_at(tab, vec2(22, -8.2)))
}

test "rain that's made while paused has a cloud at once, which stays, and wets nothing until Play" {
  set_time_limit(480s)
  (tab, cloud, under) = (open_world(), vec2(28, -8.2), vec2(28, 1))
  for label in ["Pause", "Rain"] { tab.click(label) }
  skip(tab, 17ms)
  (dry, clear_air) = (color_at(tab, under), color_at(tab, vec2(28, -5)))
  expect is_sky(color_at(tab, cloud))
  click_at(tab, under)
  skip(tab, 900ms)
  expect color_at(tab, cloud).b < 150
  expect color_at(tab, under) == dry

  // In a window this short, the news hides most of the cloud itself.
  expect is_unlike(color_at(tab, vec2(28, -5)), clear_air)
  click_at(tab, under)
  wait(50ms)
  expect tab.is_visible("It's raining there already.")

  tab.click("Play")
  for time in [0s, 200ms, 2s] {
    skip(tab, time)
    expect color_at(tab, cloud).b < 150
  }

  expect color_at(tab, under).r < dry.r - 40
}

// Nothing else moves in a pause, so any change in the picture is the tool's. It has to be more than
// a speck.
test "every tool shows within a second while the page is paused" {
  set_time_limit(480s)
  tool = each(Tool.all)
  at = if tool == :watch {
    World.new(1).colony.families[1].center
  } else {
    land.center_of(hex.cell_at(33, 4))
  }

  seen = if tool == :rain { vec2(at.x, -8.2) } else { at }
  places = List.filled_by(21, k => seen + vec2(F32(k - 10) * 0.1, 0))
  tab = open_world()
  for label in ["Pause", tool.label] { tab.click(label) }
  skip(tab, 17ms)
  before = places.map(place => (place, color_at(tab, place)))
  click_at(tab, at)
  skip(tab, 900ms)
  expect before.count(((place, was)) => is_unlike(color_at(tab, place), was)) >= 6
}

test "flowers come up after rain" {
  set_time_limit(480s)
  tab = open_world()
  beds = List.filled_by(40, k => vec2(29 + F32(k) * 0.2, -0.9))
  expect not beds.any(at => is_petal(color_at(tab, at)))
  tab.click("Rain")
  click_at(tab, vec2(33, 1))
  tab.click("Fast")
  skip(tab, 4s)
  expect beds.any(at => is_petal(color_at(tab, at)))
}

test "a tap sends out a blue ring, which stands still while the world is paused" {
  set_time_limit(480s)
  (tab, at) = (open_world(), vec2(60, 29))
  tab.click("Tap")
  click_at(tab, at)
  skip(tab, 170ms)
  tab.click("Pause")
  skip(tab, 1s)
  expect List.filled_by(15, k => color_at(tab, at + vec2(2.2 + F32(k) * 0.1, 0))).any(is_sky)
}

test "the colony is still there after the GPU is lost and found" {
  set_time_limit(480s)
  (tab, at) = (open_world(), land.center_of(hex.cell_at(33, 4)))
  click_at(tab, at)
  skip(tab, 50ms)
  tab.lose_gpu(missing_for: 1s)
  skip(tab, 3s)
  expect is_purple(color_at(tab, at))
}

test "watching an animal names it and brings it to the middle, until the view is dragged" {
  set_time_limit(480s)
  tab = open_undrawn()
  watch(tab, middle_queen)
  skip(tab, 2s)
  expect tab.texts(css(".portrait h2")) == ["Button of the middle nest"]
  expect tab.is_visible("The queen. She has a pup whenever the larder allows.")
  expect is_pink(tab.color_at(css("canvas"), 420.0, 250.0))

  tab.point_at(css("canvas"), 300.0, 250.0)
  tab.pointer_down()
  tab.point_at(css("canvas"), 400.0, 200.0)
  tab.pointer_up()
  skip(tab, 100ms)
  expect tab.count(css(".portrait")) == 0
  expect is_pink(tab.color_at(css("canvas"), 520.0, 200.0))
}

// How many of forty places down the middle of a phone have skin on them.
fn girth_seen(tab: BrowserTab) -> Int {
  List.filled_by(40, k => tab.color_at(css("canvas"), 195.0, 290.0 + F64(k) * 4.0)).count(is_skin)
}

test "a pinch zooms and keeps the watch, though the last finger slips, and a new drag ends it" {
  set_time_limit(240s)
  (tab, canvas, slip) = (open_undrawn(is_touch: true), css("canvas"), each(1.0, 40.0))
  watch(tab, middle_queen)
  tab.resize(390, 800)
  skip(tab, 2s)
  girth = girth_seen(tab)
  expect girth > 0
  tab.finger_down(canvas, 165.0, 300.0)
  tab.finger_down(canvas, 225.0, 300.0, finger: 2)
  tab.finger_move(canvas, 100.0, 300.0)
  tab.finger_move(canvas, 290.0, 300.0, finger: 2)
  tab.finger_up(finger: 2)
  tab.finger_move(canvas, 100.0 + slip, 300.0)
  tab.finger_up()
  skip(tab, 2s)
  expect is_watching(tab) and girth_seen(tab) > 2 * girth

  tab.finger_down(canvas, 165.0, 300.0)
  tab.finger_move(canvas, 205.0, 300.0)
  tab.finger_up()
  wait(50ms)
  expect not is_watching(tab)
}

test "a sideways scroll keeps the watch and the animal in view, and an arrow key ends the watch" {
  set_time_limit(240s)
  (tab, canvas) = (open_undrawn(), css("canvas"))
  watch(tab, middle_queen)
  wait(2s)
  for pixels in [1.0, 200.0, -2000.0] {
    tab.scroll_by(canvas, pixels, 0.0)
    skip(tab, 0s)
    expect is_watching(tab) and is_pink(tab.color_at(canvas, 420.0, 250.0))
  }

  tab.focus(canvas)
  tab.press("left")
  expect not is_watching(tab)
}

test "no pinch, scroll or zoom of any kind ends a watch, and a drag or an arrow key then does" {
  set_time_limit(480s)
  (seed, ending) = each((1, "finger"), (2, "mouse"), (3, "down"))
  (tab, canvas) = (open_undrawn(is_touch: true), css("canvas"))
  watch(tab, middle_queen)
  var rng = random.new(seed)
  for _ in 0..8 {
    pinch_at_random(tab, edit rng)
    tab.scroll_by(canvas, any_distance(edit rng), any_distance(edit rng))
    tab.press_in(canvas, ["+", "-", "0"][rng.below(3)])
    wait(17ms)
    expect is_watching(tab)
  }

  match ending {
    "finger" => {
      tab.finger_down(canvas, 300.0, 200.0)
      tab.finger_move(canvas, 300.0, 240.0)
    }
    "mouse" => {
      tab.point_at(canvas, 300.0, 200.0)
      tab.pointer_down()
      tab.point_at(canvas, 340.0, 200.0)
    }
    else => tab.press(ending)
  }

  expect not is_watching(tab)
}

fn any_distance(edit rng: Rng) -> F64 { [0.0, 0.0, 1.0, -1.0, 40.0, -40.0][rng.below(6)] }

// Two fingers land. Then any of three may land, slide or lift, or a key be pressed, until they've
// all lifted or the touch is interrupted.
fn pinch_at_random(tab: BrowserTab, edit rng: Rng) {
  var down: List<Int> = [1, 2]
  for finger in down {
    tab.finger_down(css("canvas"), F64(finger) * 150.0, 220.0, finger: finger)
  }

  while not down.is_empty() {
    finger = 1 + rng.below(3)
    (x, y) = (F64(finger) * 150.0 + any_distance(edit rng), 220.0 + any_distance(edit rng))
    if not down.has(finger) {
      if rng.chance(0.7) { continue }
      tab.finger_down(css("canvas"), x, y, finger: finger)
      down.push(finger)
      continue
    }

    match rng.below(16) {
      0 => return tab.cancel_touch()
      1 => tab.press_in(css("canvas"), ["left", "enter"][rng.below(2)])
      2..=8 => tab.finger_move(css("canvas"), x, y, finger: finger)
      else => {
        tab.finger_up(finger: finger)
        down.retain(other => other != finger)
      }
    }
  }
}

fn step_until(edit world: World, is_time: fn(World) -> Bool) {
  while not is_time(world) { world.step(F32(1.0 / 60.0)) }
}

test "a leaver is counted and seen as it goes, and a watch ends only if it was on that animal" {
  set_time_limit(480s)
  is_watched = each(true, false)
  var world = World.under_way(1)
  step_until(edit world, it => it.colony.leavers.size == 1)
  (leaver, set_out) = (world.colony.leavers[0], world.time())
  step_until(edit world, it => not it.colony.rats[leaver].is_here())
  here = world.colony.burrow.earth.census().here
  hole = world.colony.rats[leaver].position(world.colony.burrow)

  // The other is the youngest, who comes after the leaver in the colony's list.
  start = World.under_way(1)
  watched = if is_watched { leaver } else { start.colony.rats.size - 1 }
  tab = open_undrawn()
  watch(tab, watched)
  wait(2s)
  portrait = story.portrait(watched, start)
  expect tab.texts(css(".portrait h2")) == ["{portrait.name} {portrait.family}"]

  hurry(tab, 40.0, set_out - 1.0)
  expect tab.texts(css("dd"))[..3] == ["{here + 1}", "{here + 1 - 45}", "0"]
  expect tab.has_text(css(".date"), "Year 1, drought")
  expect tab.texts(css(".families .hungry b")).has("Eastern: hungry")
  tab.click("Play")
  expect becomes_true(20s, () => tab.texts(css("dd"))[2] == "1")
  expect tab.texts(css("dd"))[0] == "{here}"
  expect tab.count(css(".portrait")) == (if is_watched { 0 } else { 1 })
  expect becomes_true(7s, () => tab.is_visible(story.departure(leaver, world)))
  if not is_watched {
    expect tab.texts(css(".portrait h2")) == ["{portrait.name} {portrait.family}"]
    return
  }

  tab.click("Show all")
  skip(tab, 5s)

  // It runs west, and is pinker than the dunes behind it.
  var mounds = Mounds.new()
  mounds.follow(world.colony.burrow.earth, 60)
  trail = List
    .filled_by(60, k => hole.x - 3 - F32(k) / 2)
    .map(x => vec2(x, -height_at(mounds.heights, x) - 0.45))
  expect trail.any(at => is_skin(color_at(tab, at)))
  skip(tab, 9s)
  expect not trail.any(at => is_skin(color_at(tab, at)))
}

// How many pixels there are to a unit, a little beyond the zoom that Watch chooses.
fn watching_scale(width: Int, height: Int) -> F64 {
  F64(height) / F64(Lens.new(F64(width), F64(height)).camera().size.y) * 2.6
}

test "on a phone, an animal at the bottom of the desert is clear of every panel" {
  set_time_limit(480s)
  (tab, canvas) = (open_undrawn(is_touch: true), css("canvas"))
  watch(tab, bramble)
  hurry(tab, 40.0, 138.3)
  expect tab.texts(css(".portrait h2")) == ["Bramble of the western nest"]
  expect tab.texts(css(".date")) == ["Year 1, green season, 0:42 left"]

  for (width, height) in [(320, 568), (390, 664), (390, 800), (667, 375), (844, 390)] {
    tab.resize(width, height)
    skip(tab, 3s)
    (x, unit) = (F64(width) / 2.0, watching_scale(width, height))

    // Bramble is the lowest animal in the middle of the window.
    y = List
        .filled_by(height / 8, k => F64(k) * 8.0)
        .last_where(y => is_skin(tab.color_at(canvas, x, y)))
      else panic("Bramble is in the picture")
    body = BoundingBox {
      x: x - unit * 2.0,
      y: y - unit * 2.0,
      width: unit * 4.0,
      height: unit * 3.5,
    }

    expect not tab.bounding_boxes(css(".panel")).any(panel => panel.overlaps(body))

    for corner in [1.0, F64(width) - 2.0] {
      rock = tab.color_at(canvas, corner, F64(height) - 2.0)
      expect rock.a == 255 and rock.r > 50 and rock.r > rock.g > rock.b
    }
  }
}

test "choosing one animal after another brings the view no closer, so that each still fits" {
  set_time_limit(240s)
  (tab, canvas) = (open_undrawn(), css("canvas"))
  watch(tab, middle_queen)
  wait(2s)
  tab.point_at(canvas, 420.0, 250.0)
  for _ in 0..25 {
    tab.pointer_down()
    tab.pointer_up()
    wait(34ms)
  }

  skip(tab, 0s)
  expect is_pink(tab.color_at(canvas, 420.0, 250.0))
  expect not is_pink(tab.color_at(canvas, 420.0, 268.0))
}

// The lens keeps an animal between the heading and the toolbar, if it fits.
test "from 320 by 568 or 667 by 375 up, there's room for an animal between the panels" {
  set_time_limit(480s)
  tab = open_undrawn(is_touch: each(true, false))
  watch(tab, bramble)
  for time in [40.0, 70.0, 100.0, 130.0, 160.0, 190.0] {
    hurry(tab, time, time + 30.0)
    for (width, height) in [
      (320, 568), (640, 568), (667, 375), (667, 481), (800, 375), (901, 481), (1920, 375),
    ] {
      tab.resize(width, height)
      (heading, toolbar) = (tab.bounding_box(css(".heading")), tab.bounding_box(css(".toolbar")))
      gap = BoundingBox {
        ..heading,
        y: heading.y + heading.height + 0.1,
        height: toolbar.y - heading.y - heading.height - 0.2,
      }

      expect gap.height > 2.0 * animal_reach * watching_scale(width, height)
      expect not tab.bounding_boxes(css(".panel, .zoom button")).any(panel => panel.overlaps(gap))
    }
  }
}

fn members_shown(tab: BrowserTab) -> List<Text> { tab.texts(css(".families b + span")) }

test "a worker that's sent by keyboard on a paused phone changes family at once, and goes on Play" {
  set_time_limit(480s)
  tab = open_undrawn()
  watch(tab, mirage)
  hurry(tab, 40.0, 670.0)
  tab.resize(390, 800)
  wait(100ms)
  expect tab.texts(css(".portrait h2")) == ["Mirage of the western nest"]
  expect tab.is_visible("Off duty.")
  expect members_shown(tab) == ["17 members", "20 members", "14 members"]
  expect tab.texts(css(".send button")) == ["Send to the middle nest", "Send to the eastern nest"]
  counts = tab.texts(css("dd"))

  tab.focus(css("canvas"))
  for _ in 0..2 { tab.press("tab") }
  expect tab.is_focused("Send to the middle nest")
  tab.press("enter")
  wait(34ms)
  expect members_shown(tab) == ["16 members", "21 members", "14 members"]
  expect tab.texts(css("dd")) == counts and tab.is_focused("Send to the western nest")
  expect tab.texts(css(".portrait h2")) == ["Mirage of the middle nest"]
  expect tab.is_visible("Mirage has been sent from the western nest to live in the middle nest.")

  tab.set_frame_rate(16)
  wait(30s)
  tab.press("enter")
  wait(100ms)
  expect tab.is_visible("Mirage can't go: it's still on its way to its new nest.")
  expect tab.is_visible("Moving to the middle nest.")

  tab.click("Play")
  expect becomes_true(30s, () => tab.is_visible("Off duty."))
  expect tab.texts(css(".portrait h2")) == ["Mirage of the middle nest"]
}

test "in a window of any size, a click or a touch on either button says why a queen can't go" {
  set_time_limit(480s)
  (width, height, is_touch) = each(
    (320, 568, true),
    (390, 800, true),
    (667, 375, true),
    (700, 500, false),
    (1920, 1080, false),
  )

  tab = open_undrawn(is_touch: is_touch)
  watch(tab, middle_queen)
  tab.resize(width, height)
  wait(50ms)
  (members, refusal) = (members_shown(tab), "Button can't go: a queen stays with her nest.")
  labels = ["Send to the western nest", "Send to the eastern nest"]
  for label in labels {
    expect becomes_true(6s, () => not tab.is_visible(refusal))
    if is_touch { tab.tap(label) } else { tab.click(label) }
    wait(500ms)
    expect_readable(tab, refusal, width, height)
    expect members_shown(tab) == members
  }

  expect tab.bounding_box(css(".portrait")).y > F64(height) / 2.0 + 20.0
}

fn is_inside(box: BoundingBox, width: Int, height: Int) -> Bool {
  box.x >= 0.0
    and box.x + box.width <= F64(width)
    and box.y >= 0.0
    and box.y + box.height <= F64(height)
}

// The refusal and the card are wholly in the window, every toast is above the card's buttons, and
// no other panel is under the card.
fn expect_readable(tab: BrowserTab, refusal: Str, width: Int, height: Int) {
  notices = tab.bounding_boxes(css(".toast"))
  expect tab.is_visible(refusal) and notices.all(it => is_inside(it, width, height))
  if not is_watching(tab) { return }

  (card, list) = (tab.bounding_box(css(".portrait")), tab.bounding_box(css(".toasts")))
  expect is_inside(card, width, height)
  for button in tab.bounding_boxes(css(".portrait button")) {
    expect is_inside(button, width, height)
    expect (notices + [list]).all(it => it.y + it.height <= button.y)
  }

  expect tab.bounding_boxes(css(".panel, .zoom button")).count(it => it.overlaps(card)) == 1
}

test "in a small window, a refusal is wholly in view, and no text is under the card" {
  set_time_limit(480s)
  is_touch = each(false, true)
  tab = open_undrawn(is_touch: is_touch)
  watch(tab, middle_queen)
  sizes: List<(Int, Int)> = if is_touch {
    [(480, 320), (568, 320)]
  } else {
    [(320, 256), (480, 270), (499, 300)]
  }

  for (width, height) in sizes {
    tab.resize(width, height)
    for label in ["Send to the western nest", "Send to the eastern nest"] {
      if is_touch { tab.tap(label) } else { tab.click(label) }
      wait(500ms)
      expect_readable(tab, "Button can't go: a queen stays with her nest.", width, height)
    }
  }
}

// These are the least sizes, and those on each side of a change in the style sheet.
const window_widths = [320, 361, 499, 500, 640, 641, 667, 901]
const window_heights = [256, 300, 301, 374, 375, 410, 411, 480, 481, 568, 640, 641]

test "in any window from 320 by 256 up, the latest of a run of refusals can be read" {
  set_time_limit(480s)
  (is_touch, has_card) = (each(false, true), each(true, false))
  tab = open_undrawn(is_touch: is_touch)
  refusal = if has_card { refuse_three_moves(tab) } else { refuse_three_clicks(tab) }
  wait(500ms)
  for width in window_widths {
    for height in window_heights {
      tab.resize(width, height)
      expect_readable(tab, refusal, width, height)
    }
  }
}

// Each of these returns its last refusal. Here that's a new one, and below it repeats the first.
fn refuse_three_moves(tab: BrowserTab) -> Text {
  watch(tab, mirage)
  for nest in ["middle", "middle", "eastern"] { tab.click("Send to the {nest} nest") }
  "Mirage can't go: no tunnel leads to the eastern nest yet."
}

fn refuse_three_clicks(tab: BrowserTab) -> Text {
  wait(50ms)
  for tool in ["Rain", "Bury", "Rain", "Bury"] {
    tab.click(tool)
    click_at(tab, vec2(30, -3))
  }

  "A tuber needs some free soil, below the crust."
}

test "a viewer who's watching an animal can zoom back out, in a window of any size" {
  set_time_limit(240s)
  (width, height) = each((840, 500), (1920, 1080), (2160, 3840), (3840, 2160), (5120, 2880))
  tab = open_undrawn(width, height)
  tab.click("Pause")
  tab.click("Watch")
  wait(50ms)

  camera = Lens.new(F64(width), F64(height)).camera()
  nest = (World.new(1).colony.families[1].center - camera.top_left) / camera.size
  click_pixel(tab, F64(nest.x) * F64(width), F64(nest.y) * F64(height))
  wait(1s)
  expect tab.count(css(".portrait")) == 1 and not tab.is_disabled("Zoom out")
  tab.click("Show all")
  wait(200ms)
  expect tab.count(css(".portrait")) == 1 and tab.is_disabled("Zoom out")
}

test "the figures are the world's own, and the scoops add up" {
  set_time_limit(120s)
  tab = open_undrawn(1280, 800)
  tab.press("p")
  wait(100ms)

  colony = World.under_way(1).colony
  Ledger { dug, carried, packed, piled } = colony.burrow.earth.ledger()
  expect tab.texts(css(".sum"))
    == ["{dug} scoops dug = {carried} carried + {packed} packed + {piled} piled"]
  expect tab.texts(css("dt")) == ["mole rats", "born", "have left", "tubers", "meetings", "fooled"]
  counts = [colony.rats.size, colony.rats.size - 45, 0, colony.count_of(:found), 0, 0]
  expect tab.texts(css("dd")) == counts.map(count => "{count}")
  expect tab.is_visible("Three blind families dig for food, and listen for each other.")
}

test "the page opens with 2:20 of green season left, Pause stops that, and New desert resets it" {
  set_time_limit(120s)
  tab = open_undrawn()
  wait(50ms)
  expect tab.texts(css(".date")) == ["Year 1, green season, 2:20 left"]
  wait(11s)
  tab.click("Pause")
  expect tab.texts(css(".date")) == ["Year 1, green season, 2:09 left"]
  wait(5s)
  expect tab.texts(css(".date")) == ["Year 1, green season, 2:09 left"]
  tab.click("New desert")
  wait(50ms)
  expect tab.texts(css(".date")) == ["Year 1, green season, 2:20 left"]
}

test "a window of any size shows the date, the families, and who has come and gone" {
  set_time_limit(240s)
  (width, height) = each((320, 568), (390, 800), (667, 375), (910, 600), (1920, 1080))
  tab = open_undrawn(width, height)
  tab.press("p")
  wait(100ms)

  families = World.under_way(1).colony.families
  expect tab.texts(css(".families b")) == ["Western", "Middle", "Eastern"]
  expect tab.texts(css(".families span"))
    == families.flat_map(it => ["{it.members} members", "{it.bites()} bites in store"])

  parts = [
    css(".news"),
    css(".date"),
    css(".families li:first-child"),
    css(".families li:last-child"),
  ]
  for part in parts[..]
      + [css("dt", text: "mole rats"), css("dt", text: "born"), css("dt", text: "have left")] {
    box = tab.bounding_box(part)
    expect tab.is_visible(part) and box.x >= 0.0 and box.x + box.width <= F64(width)
    expect box.y + box.height < F64(height) / 3.0
  }
}

test "the keys choose a tool, set the pace and open the help" {
  set_time_limit(120s)
  tab = open_world()
  tab.press("3")
  tab.press("f")
  expect tab.attribute("Tap", "aria-pressed") == "true"
  expect tab.attribute("Fast", "aria-pressed") == "true"
  expect not tab.is_visible("Tap the ground")
  tab.press("?")
  expect tab.is_visible("Tap the ground")
  expect tab.bounding_box(css(".help h2")).y > 0.0
  for rule in ["two of drought", "a bite a year", "fetch from relatives", "a worker leaves"] {
    expect tab.has_text(css(".help"), rule)
  }

  expect tab.has_text(css(".help"), "send a worker to live with relatives")
}

test "with only the keyboard, a viewer can make it rain at the edge of the desert" {
  set_time_limit(240s)
  tab = open_undrawn(1920, 1080)
  wait(50ms)
  for key in ["p", "tab", "2"] { tab.press(key) }
  for _ in 0..8 { tab.press("+") }
  for _ in 0..25 { tab.press("left") }
  tab.press("enter")
  expect tab.is_visible(css(".aim")) and tab.bounding_box(css(".aim")).x < 30.0
  wait(50ms)
  expect not tab.is_visible("It's raining there already.")

  click_pixel(tab, 5.0, 540.0)
  wait(50ms)
  expect tab.is_visible("It's raining there already.")
}

test "a new desert has its boulders in other places" {
  set_time_limit(120s)
  (tab, world) = (open_world(), World.under_way(1))
  tab.click("New desert")
  skip(tab, 50ms)
  expect world.soil.boulders.count(boulder => is_gray(color_at(tab, boulder.center))) < 6
}

test "a browser with no GPU is told what it lacks" {
  expect open_tab("/").is_visible("This page needs WebGPU.")
}

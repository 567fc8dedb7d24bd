// Watching an animal, on the page.
import random { Rng }
import shading { vec2 }
import test_tabs { BrowserTab, becomes_true, css, wait }
import ../picture/mounds { Mounds, height_at }
import ../world { World, step_until }
import ./driving {
  bramble, click_at, click_pixel, hurry, is_watching, middle_queen, open_undrawn, skip, watch,
}
import ./lens { Lens }
import ./looking { color_at, is_pink, is_skin }
import ./story

with test_tabs

// How many of forty places down the middle of a phone have skin on them.
fn girth_seen(tab: BrowserTab) -> Int {
  List.filled_by(40, k => tab.color_at(css("canvas"), 195.0, 290.0 + F64(k) * 4.0)).count(is_skin)
}

fn any_distance(edit rng: Rng) -> F64 { [0.0, 0.0, 1.0, -1.0, 40.0, -40.0][rng.below(6)] }

// Two fingers land. Then any of three may land, slide or lift, or a key be pressed, until they've
// all lifted or the touch is interrupted.
fn pinch_at_random(tab: BrowserTab, edit rng: Rng) {
  var down: List<Int> = [1, 2]
  for finger in down {
    tab.finger_down(css("canvas"), F64(finger) * 150.0, 220.0, finger: finger)
  }

  while not down.is_empty() {
    finger = 1 + rng.below(3)
    (x, y) = (F64(finger) * 150.0 + any_distance(edit rng), 220.0 + any_distance(edit rng))
    if not down.has(finger) {
      if rng.chance(0.7) { continue }
      tab.finger_down(css("canvas"), x, y, finger: finger)
      down.push(finger)
      continue
    }

    match rng.below(16) {
      0 => return tab.cancel_touch()
      1 => tab.press_in(css("canvas"), ["left", "enter"][rng.below(2)])
      2..=8 => tab.finger_move(css("canvas"), x, y, finger: finger)
      else => {
        tab.finger_up(finger: finger)
        down.retain(other => other != finger)
      }
    }
  }
}

// ## The view closes in

test "watching an animal names it and brings it to the middle, until the view is dragged" {
  set_time_limit(480s)
  tab = open_undrawn()
  watch(tab, middle_queen)
  skip(tab, 2s)
  expect tab.texts(css(".portrait h2")) == ["Button of the middle nest"]
  expect tab.is_visible("The queen. She has a pup whenever the larder allows.")
  expect is_pink(tab.color_at(css("canvas"), 420.0, 250.0))

  tab.point_at(css("canvas"), 300.0, 250.0)
  tab.pointer_down()
  tab.point_at(css("canvas"), 400.0, 200.0)
  tab.pointer_up()
  skip(tab, 100ms)
  expect tab.count(css(".portrait")) == 0
  expect is_pink(tab.color_at(css("canvas"), 520.0, 200.0))
}

test "choosing one animal after another brings the view no closer, so that each still fits" {
  set_time_limit(240s)
  (tab, canvas) = (open_undrawn(), css("canvas"))
  watch(tab, middle_queen)
  wait(2s)
  tab.point_at(canvas, 420.0, 250.0)
  for _ in 0..25 {
    tab.pointer_down()
    tab.pointer_up()
    wait(34ms)
  }

  skip(tab, 0s)
  expect is_pink(tab.color_at(canvas, 420.0, 250.0))
  expect not is_pink(tab.color_at(canvas, 420.0, 268.0))
}

test "a viewer who's watching an animal can zoom back out, in a window of any size" {
  set_time_limit(240s)
  (width, height) = each((840, 500), (1920, 1080), (2160, 3840), (3840, 2160), (5120, 2880))
  tab = open_undrawn(width, height)
  tab.click("Pause")
  tab.click("Watch")
  wait(50ms)

  camera = Lens.new(F64(width), F64(height)).camera()
  nest = (World.new(1).colony.families[1].center - camera.top_left) / camera.size
  click_pixel(tab, F64(nest.x) * F64(width), F64(nest.y) * F64(height))
  wait(1s)
  expect tab.count(css(".portrait")) == 1 and not tab.is_disabled("Zoom out")
  tab.click("Show all")
  wait(200ms)
  expect tab.count(css(".portrait")) == 1 and tab.is_disabled("Zoom out")
}

// ## The card

test "a digger's card says what it's doing, and when its family is hungry" {
  set_time_limit(240s)
  (tab, doing) = (open_undrawn(), "Driving a straight tunnel into the unknown.")
  watch(tab, bramble)
  expect tab.texts(css(".portrait p")) == [doing] and tab.count(css(".hungry")) == 0

  hurry(tab, 40.0, 53.3)
  expect tab.texts(css(".date")) == ["Year 1, green season, 2:07 left"]
  expect tab.texts(css(".portrait p")) == ["{doing} Hungry, and slow."]
  expect tab.texts(css(".families .hungry b")).has("Western: hungry")
}

// ## What ends a watch

test "Stop watching closes the card and brings back the hint, and the view stays zoomed in" {
  set_time_limit(240s)
  tab = open_undrawn()
  hint = "Click a mole rat to follow it. Drag to look around, and scroll or pinch to zoom."
  watch(tab, middle_queen)
  wait(2s)
  expect is_watching(tab) and not tab.is_visible(hint)

  tab.click("Stop watching")
  skip(tab, 1s)
  expect not is_watching(tab) and tab.is_visible(hint)
  expect not tab.is_disabled("Zoom out") and is_pink(tab.color_at(css("canvas"), 420.0, 250.0))
}

test "a click in the sky with Watch ends a watch, and one with Bury is refused and doesn't" {
  set_time_limit(240s)
  (tool, refusals) =
    each(("Watch", List<Text>()), ("Bury", ["A tuber needs some free soil, below the crust."]))

  tab = open_undrawn()
  watch(tab, middle_queen)
  wait(2s)
  for label in ["Show all", tool] { tab.click(label) }
  wait(50ms)
  expect is_watching(tab)

  click_at(tab, vec2(30, -9))
  wait(50ms)
  expect is_watching(tab) == (tool == "Bury")
  expect tab.count(css(".toast")) == refusals.size and refusals.all(it => tab.is_visible(it))
}

test "a new desert ends a watch and starts the news afresh, and keeps the tool and the pause" {
  set_time_limit(240s)
  (tab, opening) = (open_undrawn(), "Three blind families dig for food, and listen for each other.")
  watch(tab, middle_queen)
  hurry(tab, 40.0, each(40.0, 60.0))
  expect is_watching(tab)

  tab.click("New desert")
  wait(50ms)
  expect not is_watching(tab) and tab.texts(css(".news")) == [opening]
  for label in ["Watch", "Pause"] { expect tab.attribute(label, "aria-pressed") == "true" }
  wait(5s)
  expect tab.texts(css(".date")) == ["Year 1, green season, 2:20 left"]
}

test "a pinch zooms and keeps the watch, though the last finger slips, and a new drag ends it" {
  set_time_limit(240s)
  (tab, canvas, slip) = (open_undrawn(is_touch: true), css("canvas"), each(1.0, 40.0))
  watch(tab, middle_queen)
  tab.resize(390, 800)
  skip(tab, 2s)
  girth = girth_seen(tab)
  expect girth > 0
  tab.finger_down(canvas, 165.0, 300.0)
  tab.finger_down(canvas, 225.0, 300.0, finger: 2)
  tab.finger_move(canvas, 100.0, 300.0)
  tab.finger_move(canvas, 290.0, 300.0, finger: 2)
  tab.finger_up(finger: 2)
  tab.finger_move(canvas, 100.0 + slip, 300.0)
  tab.finger_up()
  skip(tab, 2s)
  expect is_watching(tab) and girth_seen(tab) > 2 * girth

  tab.finger_down(canvas, 165.0, 300.0)
  tab.finger_move(canvas, 205.0, 300.0)
  tab.finger_up()
  wait(50ms)
  expect not is_watching(tab)
}

test "a sideways scroll keeps the watch and the animal in view, and an arrow key ends the watch" {
  set_time_limit(240s)
  (tab, canvas) = (open_undrawn(), css("canvas"))
  watch(tab, middle_queen)
  wait(2s)
  for pixels in [1.0, 200.0, -2000.0] {
    tab.scroll_by(canvas, pixels, 0.0)
    skip(tab, 0s)
    expect is_watching(tab) and is_pink(tab.color_at(canvas, 420.0, 250.0))
  }

  tab.focus(canvas)
  tab.press("left")
  expect not is_watching(tab)
}

test "no pinch, scroll or zoom of any kind ends a watch, and a drag or an arrow key then does" {
  set_time_limit(480s)
  (seed, ending) = each((1, "finger"), (2, "mouse"), (3, "down"))
  (tab, canvas) = (open_undrawn(is_touch: true), css("canvas"))
  watch(tab, middle_queen)
  var rng = random.new(seed)
  for _ in 0..8 {
    pinch_at_random(tab, edit rng)
    tab.scroll_by(canvas, any_distance(edit rng), any_distance(edit rng))
    tab.press_in(canvas, ["+", "-", "0"][rng.below(3)])
    wait(17ms)
    expect is_watching(tab)
  }

  match ending {
    "finger" => {
      tab.finger_down(canvas, 300.0, 200.0)
      tab.finger_move(canvas, 300.0, 240.0)
    }
    "mouse" => {
      tab.point_at(canvas, 300.0, 200.0)
      tab.pointer_down()
      tab.point_at(canvas, 340.0, 200.0)
    }
    else => tab.press(ending)
  }

  expect not is_watching(tab)
}

test "a leaver is counted and seen as it goes, and a watch ends only if it was on that animal" {
  set_time_limit(480s)
  is_watched = each(true, false)
  var world = World.under_way(1)
  step_until(edit world, it => it.colony.leavers.size == 1)
  (leaver, set_out) = (world.colony.leavers[0], world.time())
  step_until(edit world, it => not it.colony.rats[leaver].is_here())
  here = world.colony.burrow.earth.census().here
  hole = world.colony.rats[leaver].position(world.colony.burrow)

  // The other is the youngest, who comes after the leaver in the colony's list.
  start = World.under_way(1)
  watched = if is_watched { leaver } else { start.colony.rats.size - 1 }
  tab = open_undrawn()
  watch(tab, watched)
  wait(2s)
  portrait = story.portrait(watched, start)
  expect tab.texts(css(".portrait h2")) == ["{portrait.name} {portrait.family}"]

  hurry(tab, 40.0, set_out - 1.0)
  expect tab.texts(css("dd"))[..3] == ["{here + 1}", "{here + 1 - 45}", "0"]
  expect tab.has_text(css(".date"), "Year 1, drought")
  expect tab.texts(css(".families .hungry b")).has("Eastern: hungry")
  tab.click("Play")
  expect becomes_true(20s, () => tab.texts(css("dd"))[2] == "1")
  expect tab.texts(css("dd"))[0] == "{here}"
  expect tab.count(css(".portrait")) == (if is_watched { 0 } else { 1 })
  expect becomes_true(7s, () => tab.is_visible(story.leaver_headline(leaver, world)))
  if not is_watched {
    expect tab.texts(css(".portrait h2")) == ["{portrait.name} {portrait.family}"]
    return
  }

  tab.click("Show all")
  skip(tab, 5s)

  // It runs west, and is pinker than the dunes behind it.
  var mounds = Mounds.new()
  mounds.follow(world.colony.burrow.earth, 60)
  trail = List
    .filled_by(60, k => hole.x - 3 - F32(k) / 2)
    .map(x => vec2(x, -height_at(mounds.heights, x) - 0.45))
  expect trail.any(at => is_skin(color_at(tab, at)))
  skip(tab, 9s)
  expect not trail.any(at => is_skin(color_at(tab, at)))
}

// Burying, rain and taps, as the viewer makes them and sees them.
import shading { vec2 }
import test_tabs { css, wait }
import ../desert/land
import ../rules/hex
import ../world { World }
import ./driving { click_at, click_pixel, open_undrawn, open_world, skip }
import ./looking { color_at, is_cream, is_ochre, is_petal, is_purple, is_sky, is_unlike }

with test_tabs

// ## Bury

test "a click buries a tuber, unless it's in the sky" {
  set_time_limit(480s)
  (tab, at) = (open_world(), land.center_of(hex.cell_at(33, 4)))
  expect is_ochre(color_at(tab, at))
  click_at(tab, at)
  skip(tab, 600ms)
  expect is_purple(color_at(tab, at))

  refusal = "A tuber needs some free soil, below the crust."
  expect not tab.is_visible(refusal)
  click_at(tab, vec2(33, -3))
  skip(tab, 50ms)
  expect tab.is_visible(refusal)
}

test "once the desert is full of tubers, a click in free soil says so" {
  set_time_limit(240s)
  tab = open_world()
  tab.click("Pause")
  var twin = World.under_way(1)
  for k in 0..27 * 12 {
    at = land.center_of(hex.cell_at(2 + k % 27 * 3, 4 + k / 27 * 2))
    if twin.bury(at) { click_at(tab, at) }
  }

  (full, crowded) = (
    "The desert is full of tubers. Lead the diggers to some first.",
    "A tuber needs some free soil, below the crust.",
  )

  wait(50ms)
  expect twin.garden.buried.tubers.size == 120 and not tab.is_visible(full)
  click_at(tab, vec2(5, 29))
  wait(50ms)
  expect tab.is_visible(full) and not tab.is_visible(crowded)
}

// ## Rain

test "rain brings a cloud, and darkens the soil under it and nowhere else" {
  set_time_limit(120s)
  (tab, under, aside) = (open_world(), vec2(33, 1), vec2(22, 1))
  (was_under, was_aside) = (color_at(tab, under), color_at(tab, aside))
  tab.click("Rain")
  click_at(tab, under)
  skip(tab, 2s)
  expect color_at(tab, under).r < was_under.r - 40
  expect (color_at(tab, aside).r - was_aside.r).abs() < 10
  expect color_at(tab, vec2(33, -8.2)).b < 150 and is_sky(color_at(tab, vec2(22, -8.2)))
}

test "rain that's made while paused has a cloud at once, which stays, and wets nothing until Play" {
  set_time_limit(480s)
  (tab, cloud, under) = (open_world(), vec2(28, -8.2), vec2(28, 1))
  for label in ["Pause", "Rain"] { tab.click(label) }
  skip(tab, 17ms)
  (dry, clear_air) = (color_at(tab, under), color_at(tab, vec2(28, -5)))
  expect is_sky(color_at(tab, cloud))
  click_at(tab, under)
  skip(tab, 900ms)
  expect color_at(tab, cloud).b < 150
  expect color_at(tab, under) == dry

  // In a window this short, the news hides most of the cloud itself.
  expect is_unlike(color_at(tab, vec2(28, -5)), clear_air)
  click_at(tab, under)
  wait(50ms)
  expect tab.is_visible("It's raining there already.")

  tab.click("Play")
  for time in [0s, 200ms, 2s] {
    skip(tab, time)
    expect color_at(tab, cloud).b < 150
  }

  expect color_at(tab, under).r < dry.r - 40
}

test "a second shower starts 4.5 units from the first, and not 3.5" {
  set_time_limit(120s)
  (tab, to_the_east) = (open_undrawn(), vec2(39, -8.2))
  for label in ["Pause", "Rain"] { tab.click(label) }
  wait(50ms)
  click_at(tab, vec2(30, 1))
  skip(tab, 900ms)
  expect is_sky(color_at(tab, to_the_east))

  click_at(tab, vec2(34.5, 1))
  skip(tab, 900ms)
  expect color_at(tab, to_the_east).b < 150 and tab.count(css(".toast")) == 0

  click_at(tab, vec2(26.5, 1))
  wait(50ms)
  expect tab.is_visible("It's raining there already.")
}

test "flowers come up after rain" {
  set_time_limit(480s)
  tab = open_world()
  beds = List.filled_by(40, k => vec2(29 + F32(k) * 0.2, -0.9))
  expect not beds.any(at => is_petal(color_at(tab, at)))
  tab.click("Rain")
  click_at(tab, vec2(33, 1))
  tab.click("Fast")
  skip(tab, 4s)
  expect beds.any(at => is_petal(color_at(tab, at)))
}

test "with only the keyboard, a viewer can make it rain at the edge of the desert" {
  set_time_limit(240s)
  tab = open_undrawn(1920, 1080)
  wait(50ms)
  for key in ["p", "tab", "2"] { tab.press(key) }
  for _ in 0..8 { tab.press("+") }
  for _ in 0..25 { tab.press("left") }
  tab.press("enter")
  expect tab.is_visible(css(".aim")) and tab.bounding_box(css(".aim")).x < 30.0
  wait(50ms)
  expect not tab.is_visible("It's raining there already.")

  click_pixel(tab, 5.0, 540.0)
  wait(50ms)
  expect tab.is_visible("It's raining there already.")
}

// ## Tap

test "a tap sends out a blue ring, which stands still while the world is paused" {
  set_time_limit(480s)
  (tab, at) = (open_world(), vec2(60, 29))
  tab.click("Tap")
  click_at(tab, at)
  skip(tab, 170ms)
  tab.click("Pause")
  skip(tab, 1s)
  expect List.filled_by(15, k => color_at(tab, at + vec2(2.2 + F32(k) * 0.1, 0))).any(is_sky)
}

// This is the example in README.md, step by step.
test "taps on a tuber that's buried between two nests lead a digger to it in about a minute" {
  set_time_limit(480s)
  (tab, at) = (open_world(), land.center_of(hex.cell_at(29, 24)))
  tab.press("p")
  click_at(tab, at)
  skip(tab, 600ms)
  expect is_purple(color_at(tab, at))

  for key in ["3", "p"] { tab.press(key) }
  tab.set_frame_rate(30)
  var seconds = 0
  while not is_cream(color_at(tab, at)) {
    expect seconds < 75
    click_at(tab, at)
    skip(tab, 5s)
    seconds += 5
  }
}

// ## Every tool

// Nothing else moves in a pause, so any change in the picture is the tool's. It has to be more than
// a speck.
test "every tool shows within a second while the page is paused" {
  set_time_limit(480s)
  tool = each(Tool.all)
  at = if tool == :watch {
    World.new(1).colony.families[1].center
  } else {
    land.center_of(hex.cell_at(33, 4))
  }

  seen = if tool == :rain { vec2(at.x, -8.2) } else { at }
  places = List.filled_by(21, k => seen + vec2(F32(k - 10) * 0.1, 0))
  tab = open_world()
  for label in ["Pause", tool.label] { tab.click(label) }
  skip(tab, 17ms)
  before = places.map(place => (place, color_at(tab, place)))
  click_at(tab, at)
  skip(tab, 900ms)
  expect before.count(((place, was)) => is_unlike(color_at(tab, place), was)) >= 6
}

// The page as a whole. Its parts are tested in picture/scene.tests, and in page/ by tools.tests,
// watch.tests, sending.tests and windows.tests.
import test_tabs { css, open_tab, wait }
import ./desert/land
import ./page/driving { click_at, open_undrawn, open_world, skip }
import ./page/looking { color_at, is_gray, is_purple }
import ./rules/earth { Ledger }
import ./rules/hex
import ./world { World }

with test_tabs

// ## The figures

test "the figures are the world's own, and the scoops add up" {
  set_time_limit(120s)
  tab = open_undrawn(1280, 800)
  tab.press("p")
  wait(100ms)

  colony = World.under_way(1).colony
  Ledger { dug, carried, packed, piled } = colony.burrow.earth.ledger()
  expect tab.texts(css(".sum"))
    == ["{dug} scoops dug = {carried} carried + {packed} packed + {piled} piled"]
  expect tab.texts(css("dt")) == ["mole rats", "born", "have left", "tubers", "meetings", "fooled"]
  counts = [colony.rats.size, colony.rats.size - 45, 0, colony.count_of(:found), 0, 0]
  expect tab.texts(css("dd")) == counts.map(count => "{count}")
  expect tab.is_visible("Three blind families dig for food, and listen for each other.")
}

test "the page opens with 2:20 of green season left, Pause stops that, and New desert resets it" {
  set_time_limit(480s)
  tab = open_undrawn()
  wait(50ms)
  expect tab.texts(css(".date")) == ["Year 1, green season, 2:20 left"]
  wait(11s)
  tab.click("Pause")
  expect tab.texts(css(".date")) == ["Year 1, green season, 2:09 left"]
  wait(5s)
  expect tab.texts(css(".date")) == ["Year 1, green season, 2:09 left"]
  tab.click("New desert")
  wait(50ms)
  expect tab.texts(css(".date")) == ["Year 1, green season, 2:20 left"]
}

// ## The controls

test "the keys choose a tool, set the pace and open the help" {
  set_time_limit(120s)
  tab = open_world()
  tab.press("3")
  tab.press("f")
  expect tab.attribute("Tap", "aria-pressed") == "true"
  expect tab.attribute("Fast", "aria-pressed") == "true"
  expect not tab.is_visible("Tap the ground")
  tab.press("?")
  expect tab.is_visible("Tap the ground")
  expect tab.bounding_box(css(".help h2")).y > 0.0
  for rule in ["two of drought", "a bite a year", "fetch from relatives", "a worker leaves"] {
    expect tab.has_text(css(".help"), rule)
  }

  expect tab.has_text(css(".help"), "send a worker to live with relatives")
}

test "f and p each switch between their own pace and Play" {
  set_time_limit(120s)
  tab = open_undrawn()
  for (key, pace) in [("f", "Fast"), ("p", "Pause"), ("p", "Play"), ("f", "Fast"), ("f", "Play")] {
    tab.press(key)
    expect tab.attribute(pace, "aria-pressed") == "true"
  }
}

test "the Help button opens the help, and Close or Escape shuts it" {
  set_time_limit(120s)
  tab = open_undrawn()
  for by_key in [false, true] {
    tab.click("Help")
    expect tab.is_visible(css(".help"))
    if by_key { tab.press("escape") } else { tab.click("Close") }
    expect not tab.is_visible(css(".help"))
  }
}

test "a new desert has its boulders in other places" {
  set_time_limit(120s)
  (tab, world) = (open_world(), World.under_way(1))
  tab.click("New desert")
  skip(tab, 50ms)
  expect world.soil.boulders.count(boulder => is_gray(color_at(tab, boulder.center))) < 6
}

// ## The GPU

test "the colony is still there after the GPU is lost and found" {
  set_time_limit(480s)
  (tab, at) = (open_world(), land.center_of(hex.cell_at(33, 4)))
  click_at(tab, at)
  skip(tab, 50ms)
  tab.lose_gpu(missing_for: 1s)
  skip(tab, 3s)
  expect is_purple(color_at(tab, at))
}

test "a browser with no GPU is told what it lacks" {
  expect open_tab("/").is_visible("This page needs WebGPU.")
}

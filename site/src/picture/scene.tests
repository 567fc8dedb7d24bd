// These open the page on a GPU, and look for things in the picture. The same seed always gives the
// same world, so a second World says where each thing should be.
import shading { Vec2, vec2 }
import test_tabs { BrowserTab, TestColor, css, wait }
import ../desert/land
import ../page/driving { hurry, open_world, skip }
import ../page/looking {
  color_at, is_cream, is_dark, is_gray, is_ochre, is_pink, is_purple, is_sky, shows_along,
}
import ../rules/hex { Cell }
import ../world { World, page_step }

with test_tabs

// The places in the tunnels that have no animal or tuber near them, and no straw.
fn empty_tunnels(world: World) -> List<Vec2> {
  burrow = world.colony.burrow
  land.cells_near(vec2(42, 16), 50)
    .filter(cell => burrow.earth.is_open(cell) and not is_nest_floor(cell, world))
    .map(cell => burrow.point(cell))
    .filter(at => world.colony.rats.all(rat => land.distance(rat.position(burrow), at) > 2.4))
    .filter(at => world.colony.harvest.all(it => land.distance(land.center_of(it.cell), at) > 2))
}

fn is_nest_floor(cell: Cell, world: World) -> Bool {
  world.colony.families.any(it => it.nest.has(cell) and land.center_of(cell).y > it.center.y)
}

fn is_in_tunnel(at: Vec2, world: World) -> Bool {
  land.cells_near(at, 0.7).any(cell => world.colony.burrow.earth.is_open(cell))
}

fn shows_leaves(tab: BrowserTab) -> Bool {
  List
    .filled_by(8, k => -3.4 - F32(k) * 0.2)
    .any(y => shows_along(tab, vec2(36, y), vec2(40, y), it => it.g > it.r and it.b < 110))
}

// How many of sixty places along the crust are in a crack. There's no shaft among them.
fn cracks_seen(tab: BrowserTab) -> Int {
  List.filled_by(60, k => color_at(tab, vec2(24 + F32(k) * 0.1, 0.4))).count(color => color.r < 130)
}

// ## The opening

test "the cutaway shows sky, soil, boulders, shafts and volcanoes" {
  set_time_limit(120s)
  (tab, world) = (open_world(), World.under_way(1))
  burrow = world.colony.burrow
  expect is_sky(color_at(tab, vec2(60, -11)))
  expect is_ochre(color_at(tab, vec2(30, 4)))
  expect is_gray(color_at(tab, world.soil.boulders[0].center))

  empty = empty_tunnels(world)
  expect not empty.is_empty()
  for at in empty { expect is_dark(color_at(tab, at)) }

  for column in 0..84 {
    if not burrow.earth.is_open(column) { continue }
    hole = burrow.point(column)
    expect is_ochre(color_at(tab, vec2(hole.x - 1.2, -0.6)))
    expect is_ochre(color_at(tab, vec2(hole.x + 1.2, -0.6)))
  }
}

test "quiver trees stand against the sky" {
  set_time_limit(120s)
  expect shows_leaves(open_world())
}

test "each queen lies in her nest, on a bed of straw" {
  set_time_limit(120s)
  (tab, world) = (open_world(), World.under_way(1))
  for family in world.colony.families { expect is_pink(color_at(tab, family.center)) }

  bed = List.filled_by(12, k => world.colony.families[2].center + vec2(F32(k) * 0.2 - 2.2, 1))
  expect bed.any(at => color_at(tab, at) is TestColor { r: 80..=140, g: 60..=110, b: 0..=60, .. })
}

test "the diggers are at their faces, and the scoops are with the hands that hold them" {
  set_time_limit(120s)
  (tab, world) = (open_world(), World.under_way(1))
  burrow = world.colony.burrow
  diggers = world.crews.filter(crew => world.colony.rats[crew.digger].act == :gnawing)
  expect diggers.size >= 2
  for crew in diggers { expect is_pink(color_at(tab, crew.position(world.colony))) }

  // A scoop lies just behind the feet that are kicking it.
  loads = world.colony.rats
    .filter(rat => world.colony.has_scoop(rat.id))
    .map(rat => rat.position(burrow) - rat.facing * 1.7)
  expect loads.size >= 4
  expect loads.count(at => is_in_tunnel(at, world) and is_ochre(color_at(tab, at))) > loads.size / 2
}

test "hidden tubers are purple, and found ones are cut open" {
  set_time_limit(120s)
  (tab, world) = (open_world(), World.under_way(1))
  for tuber in world.garden.buried.tubers[..10] {
    expect is_purple(color_at(tab, land.center_of(tuber.cell)))
  }

  expect world.colony.harvest.any(tuber => is_cream(color_at(tab, land.center_of(tuber.cell))))
}

test "a line of dots shows where a prospector is heading, and food is heaped in the nests" {
  set_time_limit(120s)
  (tab, world) = (open_world(), World.under_way(1))
  drives = world.crews.filter_map(crew => crew.course).filter(course => course.motive == :prospect)
  line = drives.first_where(course => 5 < course.line.origin.x < 79)?.line else panic("one is")
  expect shows_along(tab, line.at(1.6), line.at(2.8), color => color.b > 140)

  stocked = world.colony.families.max_by(family => family.larder) else panic("there are three")
  floor = world.colony.burrow.point(stocked.pantry())
  expect shows_along(tab, floor + vec2(-1, 0.3), floor + vec2(1.4, 0.3), is_cream)
}

// ## As time passes

test "a sweeper's kick sprays earth above its volcano" {
  set_time_limit(120s)
  var world = World.under_way(1), steps = 0
  while not world.colony.events.any(it => it.what == :kicked and it.time > 40.1) {
    world.step(page_step)
    steps += 1
  }

  x = world.colony.events.last_where(it => it.what == :kicked)?.at.x else panic("it was just found")
  tab = open_world()
  skip(tab, 1s * steps / 60 + 600ms)
  heights = List.filled_by(6, k => -2.9 - F32(k) * 0.2)
  expect heights.any(y => shows_along(tab, vec2(x - 1, y), vec2(x + 1, y), is_ochre))
}

test "some minutes on, it's night, old tunnels are packed, and new volcanoes have risen" {
  set_time_limit(480s)
  tab = open_world()
  tab.click("Fast")
  tab.set_frame_rate(16)
  wait(35s)
  tab.set_frame_rate(60)
  skip(tab, 100ms)
  night = color_at(tab, vec2(30, -11))
  expect night.r < 70 and night.r < night.b < 130

  tab.set_frame_rate(16)
  wait(5s)
  tab.set_frame_rate(60)
  skip(tab, 7s)
  var world = World.under_way(1)
  for _ in 0..188 * 60 { world.step(page_step) }
  earth = world.colony.burrow.earth

  // Backfill is darker than the soil at that depth, but not as dark as a tunnel.
  packed = land.cells_near(vec2(42, 0), 60)
    .filter(
      cell => earth.fills[cell].packed == 2 and world.colony.burrow.open_neighbors(cell).is_empty()
    )
    .map(cell => world.colony.burrow.point(cell))
  expect packed.size >= 5
  expect packed.count(at => 95 < color_at(tab, at).r < 160) > packed.size * 3 / 4

  holes = List.filled_by(hex.columns, k => k).filter(column => earth.is_open(column))
  expect holes.size > 3
  for hole in holes.filter(column => earth.piles[column] > 12) {
    slope = color_at(tab, vec2(F32(hole) - 1.3, -0.5))
    expect slope.r > slope.b + 25
  }
}

test "a drought bleaches the sky, withers the trees and cracks the crust, until the green season" {
  set_time_limit(480s)
  (tab, sky) = (open_world(), vec2(60, -11))
  expect is_sky(color_at(tab, sky)) and shows_leaves(tab) and cracks_seen(tab) == 0

  hurry(tab, 40.0, 296.5)
  skip(tab, 17ms)
  bleached = color_at(tab, sky)
  expect tab.texts(css(".date")) == ["Year 1, drought, 0:04 left"]
  expect bleached.r > bleached.b > 170 and not shows_leaves(tab) and cracks_seen(tab) >= 3

  hurry(tab, 296.5, 303.0)
  expect tab.is_visible("The drought is over, and a new year begins green.")
  hurry(tab, 303.0, 318.0)
  skip(tab, 17ms)
  expect tab.has_text(css(".date"), "Year 2, green season")
  expect is_sky(color_at(tab, sky)) and shows_leaves(tab) and cracks_seen(tab) == 0
}

import random
import ../world {
  desert_with_families, off_duty, opening_at, page_step, make_leaver, send_someone, stage,
  step_without_food,
}
import ./figures { Figures }

test "the first meeting of two burrows is in the news at once" {
  var world = World.under_way(1)
  var news = News.of(world)
  while world.colony.count_of(:joined) == 0 {
    expect news.text() != "Two burrows have met, and are now one."
    world.step(0.05)
    news = news.updated(world)
  }

  expect news.text() == "Two burrows have met, and are now one."
  expect Figures.of(world).meetings == world.colony.count_of(:met) + 1
}

test "a meeting of two burrows isn't crowded out by a find in the same frame" {
  var world = World.new(1)
  news = News.of(world)
  stage(edit world, :joined, 10.0)
  stage(edit world, :found, 0.0)
  expect news.updated(world).text() == "Two burrows have met, and are now one."
}

// Something happens, so many eighths of a second after the last thing, and then a frame may end.
data Happening { what: What, eighths: u8, ends_frame: Bool }

test "whatever else happens, a frame in which two burrows meet says so" (
  happenings: List<Happening>,
) {
  var world = World.new(1), has_met = false
  var news = News.of(world)
  for happening in happenings {
    stage(edit world, happening.what, F64(happening.eighths) / 8.0)
    if happening.what == :joined { has_met = true }
    if not happening.ends_frame { continue }
    news = news.updated(world)
    if has_met {
      expect news.text() == "Two burrows have met, and are now one."
    }

    has_met = false
  }
}

const drought_news = "A drought has begun. The soil bakes hard, and nothing grows."
const green_news = "The drought is over, and a new year begins green."

test "the news tells of each new season at once, and of every leaver, for six seconds each" {
  set_time_limit(120s)
  var world = World.new(each(1..=3)), seconds_shown = Map<Text, F64>(), changes = List<Text>()
  var news = News.of(world)
  while world.time() < 340.0 {
    began = world.time()
    step_without_food(edit world)
    news = news.updated(world)
    seconds_shown.get_or_insert(news.text(), 0.0) += 0.05
    if began < 180.0 <= world.time() or began < 300.0 <= world.time() { changes.push(news.text()) }
  }

  // With no food at all, three workers set out at a time.
  expect changes == [drought_news, green_news] and world.colony.leavers.size == 15
  for text in changes + world.colony.leavers.map(id => story.leaver_headline(id, world)) {
    expect (seconds_shown.get(text) else 0.0) >= 5.99
  }
}

test "a new season and a leaver are still told of when two burrows meet in the same frame" {
  var world = World.new(1), told = List<Text>()
  var news = News.of(world)
  make_leaver(edit world, 14)
  stage(edit world, :joined, 180.0)
  for _ in 0..4 {
    news = news.updated(world)
    told.push(news.text())
    stage(edit world, :found, 6.5)
  }

  expect told == [
    "Two burrows have met, and are now one.",
    drought_news,
    "Hunger has driven Quartz to leave the western nest for good.",
    "A tuber! There may be more close by.",
  ]
}

test "a move shows in the families and the news at once, and in none of the counts" {
  set_time_limit(120s)
  var world = desert_with_families([20, 17, 14])
  id = off_duty(0, edit world)
  (before, news) = (Figures.of(world), News.of(world))
  expect world.send(id, 1) is none

  after = Figures.of(world)
  expect before.households.map(it => it.members) == [20, 17, 14]
  expect after.households.map(it => it.members) == [19, 18, 14]
  expect (after.census, after.born) == (before.census, before.born)
  name = story.portrait(id, world).name
  expect news.updated(world).text()
    == "{name} has been sent from the western nest to live in the middle nest."
}

test "a move replaces the one before it, but doesn't crowd out a leaver" {
  set_time_limit(120s)
  var world = desert_with_families([20, 17, 14]), told = List<Text>()
  var news = News.of(world)
  ids = world.crews[..3].map(crew => crew.chain.hands[0])
  make_leaver(edit world, ids[0])
  stage(edit world, :found, 6.5)
  news = news.updated(world)
  for id in ids[1..] {
    expect world.send(id, (world.colony.rats[id].family + 1) % 3) is none
  }

  for _ in 0..3 {
    news = news.updated(world)
    told.push(news.text())
    stage(edit world, :found, 6.5)
  }

  expect told == [
    story.move_headline(world.colony.moves[1]),
    story.leaver_headline(ids[0], world),
    "A tuber! There may be more close by.",
  ]
}

// What the news says in each frame up to a time.
fn news_until(time: F64, edit world: World, edit news: News) -> List<Text> {
  var told = List<Text>()
  while world.time() < time {
    world.step(page_step)
    news = news.updated(world)
    told.push(news.text())
  }

  told
}

test "after eleven moves in a drought, the news goes back over none, and keeps to the season" {
  set_time_limit(120s)
  var world = opening_at(779.0), moves = List<Text>()
  var news = News.of(world)
  expect news_until(781.0, edit world, edit news).last() == drought_news
  for k in 1..=11 {
    moves.push(story.move_headline(send_someone(edit world) else panic("somebody can go")))
    told = news_until(781.0 + F64(k) * 5.0, edit world, edit news)
    expect told.all(text => text == moves[k - 1])
  }

  rest = news_until(900.0, edit world, edit news)
  next_year = news_until(1079.9, edit world, edit news)
  expect rest.last() == green_news and not next_year.has(drought_news)
  expect not (rest + next_year).any(text => text != moves[10] and moves.has(text))
}

test "a worker that sets out during ten moves is told of within 15 seconds of the last" {
  set_time_limit(120s)
  var world = opening_at(479.0)
  var news = News.of(world)
  _ = news_until(481.0, edit world, edit news)
  earlier = world.colony.leavers.size
  for k in 0..10 {
    _ = news_until(481.0 + F64(k) * 5.0, edit world, edit news)
    expect send_someone(edit world) is not none
  }

  expect world.colony.leavers.size == earlier + 1
  leaver = story.leaver_headline(world.colony.leavers[earlier], world)
  expect news_until(526.0 + 15.0, edit world, edit news).has(leaver)
}

test "a single move is up for six seconds, and then the new season's headline comes back" {
  set_time_limit(120s)
  var world = opening_at(779.0)
  var news = News.of(world)
  _ = news_until(781.0, edit world, edit news)
  move = story.move_headline(send_someone(edit world) else panic("somebody can go"))
  expect news_until(786.95, edit world, edit news).all(text => text == move)
  expect news_until(787.1, edit world, edit news).last() == drought_news
}

// The burrows have joined by then, so workers can be sent, and the season is about to turn.
test "whatever happens, the news keeps to the date and the latest move, and names every leaver" {
  set_time_limit(120s)
  start = opening_at(179.0)
  for seed in 0..100 { check_random_news(start, seed) }
}

// Sixty things happen, at a pace that depends on the seed, and then there's time to read of them.
fn check_random_news(take world: World, seed: Int) {
  var rng = random.new(seed), news = News.of(world), moves = List<Text>(), told = Set<Text>()
  for turn in 0..120 {
    is_busy = turn < 60
    stage(edit world, :kicked, if is_busy { rng.float() * F64(seed % 20) } else { 6.1 })
    while is_busy and rng.chance(0.6) {
      match rng.below(6) {
        0 => drive_someone_away(edit world)
        1 => stage(edit world, :joined, 0.0)
        2 => stage(edit world, :found, 0.0)
        else => if send_someone(edit world) is some(move) { moves.push(story.move_headline(move)) }
      }
    }

    news = news.updated(world)
    text = news.text()
    told.add(text)
    expect text
      != (if Figures.of(world).calendar.season == :green { drought_news } else { green_news })
    expect not moves.has(text) or text == moves.last()
  }

  expect not moves.is_empty()
  for id in world.colony.leavers { expect told.has(story.leaver_headline(id, world)) }
}

fn drive_someone_away(edit world: World) {
  id = world.colony.rats.find_last_where(rat => {
    rat.role is :resting | :hauling and world.colony.families[rat.family].can_shrink()
  })

  make_leaver(edit world, id else return)
}

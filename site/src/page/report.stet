// The figures and the news that the page shows.
import ../colony/events { What }
import ../colony/family { Family }
import ../rules/earth { Census, Ledger }
import ../rules/season { Season }
import ../world { World }
import ./story

// `seconds_left` is what remains of the season, counting a second that has been started.
pub data Calendar { year: Int, season: Season, seconds_left: Int }

fn Calendar.at(time: F64) -> Calendar {
  seconds_left = (season.end_of(time) - time).ceil().to_int_clamped()
  Calendar { year: season.year_at(time), season: season.at(time), seconds_left }
}

pub data Household { members: Int, bites: Int, is_hungry: Bool }

fn Household.of(family: Family) -> Household {
  Household { members: family.members, bites: family.bites(), is_hungry: family.is_hungry() }
}

// `joins` counts the meetings of separate burrows, and `news_time` is when the news went up. A
// meeting of burrows, a new season, a leaver and a move `must_be_read`, so those are kept `waiting`
// for their turn. Any other news is dropped if it comes at a busy time.
pub data Report {
  ledger: Ledger = Ledger {},
  calendar: Calendar = Calendar.at(0.0),
  households: List<Household> = [],
  census: Census = Census {},
  born: Int = 0,
  leavers: Size = 0,
  moves: Size = 0,
  tubers: Int = 0,
  joins: Int = 0,
  meetings: Int = 0,
  fooled: Int = 0,
  news: Text = "Three blind families dig for food, and listen for each other.",
  news_time: F64 = 0.0,
  must_be_read: Bool = false,
  waiting: List<Text> = [],
}

table headline(what: What) -> Str? {
  :joined => "Two burrows have met, and are now one."
  :met    => "Two tunnels have met, and made a shortcut."
  :fooled => "A crew dug all the way to a thump, and found nobody."
  :found  => "A tuber! There may be more close by."
  :born   => "The larder is full enough for a new pup."
  else    => none
}

table season_headline(season: Season) -> Str {
  :green   => "The drought is over, and a new year begins green."
  :drought => "A drought has begun. The soil bakes hard, and nothing grows."
}

// A headline stays up at least this long, unless two burrows meet, the season changes or a worker
// is sent to another nest.
const reading_seconds = 6.0

pub fn Report.of(world: World) -> Report {
  var report = Report { news_time: world.time() }
  report.read_figures(world)
  report
}

pub fn Report.updated(self, world: World) -> Report {
  var report = copy self
  report.read_news(world)
  report.read_figures(world)
  report
}

fn Report.read_figures(edit self, world: World) {
  colony = world.colony
  @ledger = colony.burrow.earth.ledger()
  @calendar = Calendar.at(world.time())
  @households = colony.families.map(family => Household.of(family))
  @census = colony.burrow.earth.census()
  @born = colony.count_of(:born)
  @leavers = colony.leavers.size
  @moves = colony.moves.size
  @tubers = colony.count_of(:found)
  @joins = colony.count_of(:joined)
  @meetings = colony.count_of(:joined) + colony.count_of(:met)
  @fooled = colony.count_of(:fooled)
}

// It goes by what has changed since the figures were last read.
fn Report.read_news(edit self, world: World) {
  (colony, now) = (world.colony, world.time())
  for id in colony.leavers[@leavers..] { @waiting.push(story.departure(id, world)) }
  for move in colony.moves[@moves..] { @break_in(story.relocation(move), now) }
  if season.at(now) != @calendar.season { @break_in(season_headline(season.at(now)), now) }
  if colony.count_of(:joined) > @joins and headline(:joined) is some(text) { @break_in(text, now) }
  if now <= @news_time + reading_seconds { return }

  if not @waiting.is_empty() {
    (@news, @news_time, @must_be_read) = (@waiting.remove(0), now, true)
    return
  }

  for event in reverse colony.events {
    if event.time <= @news_time + reading_seconds { return }
    (@news, @news_time, @must_be_read) = (headline(event.what) else continue, event.time, false)
    return
  }
}

fn Report.break_in(edit self, text: Str, now: F64) {
  if @must_be_read and now < @news_time + reading_seconds { @waiting.insert(0, @news) }
  (@news, @news_time, @must_be_read) = (text, now, true)
}

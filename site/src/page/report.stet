// The figures and the news that the page shows.
import ../colony/colony { Move }
import ../colony/events { What }
import ../colony/family { Family }
import ../rules/earth { Census, Ledger }
import ../rules/season { Season }
import ../world { World }
import ./story

// `seconds_left` is what remains of the season, counting a second that has been started.
pub data Calendar { year: Int, season: Season, seconds_left: Int }

fn Calendar.at(time: F64) -> Calendar {
  seconds_left = (season.end_of(time) - time).ceil().to_int_clamped()
  Calendar { year: season.year_at(time), season: season.at(time), seconds_left }
}

pub data Household { members: Int, bites: Int, is_hungry: Bool }

fn Household.of(family: Family) -> Household {
  Household { members: family.members, bites: family.bites(), is_hungry: family.is_hungry() }
}

// A season's headline and a move's can go out of date. `place` is the move's in the colony's list.
pub type Headline = new_season(Season) | move(place: Size, what: Move) | other(Text)

// `joins` counts the meetings of separate burrows, and `news_time` is when the news went up. A
// meeting of burrows, a new season, a leaver and a move `must_be_read`, so those are kept `waiting`
// for their turn, unless a later season or move overtakes them. Any other news is dropped if it
// comes at a busy time.
pub data Report {
  ledger: Ledger = Ledger {},
  calendar: Calendar = Calendar.at(0.0),
  households: List<Household> = [],
  census: Census = Census {},
  born: Int = 0,
  leavers: Size = 0,
  moves: Size = 0,
  tubers: Int = 0,
  joins: Int = 0,
  meetings: Int = 0,
  fooled: Int = 0,
  headline: Headline = :other("Three blind families dig for food, and listen for each other."),
  news_time: F64 = 0.0,
  must_be_read: Bool = false,
  waiting: List<Headline> = [],
}

pub fn Report.news(self) -> Text {
  match @headline {
    :new_season(which) => season_headline(which)
    :move(_, move) => story.move_headline(move)
    :other(text) => text
  }
}

// No headline, up or waiting, is of the other season or of any move but the latest.
spec fn is_up_to_date(report: Report) -> Bool {
  is_all_current(report, report.calendar.season, report.moves)
}

spec fn is_all_current(report: Report, now: Season, moves: Int) -> Bool {
  is_current(report.headline, now, moves)
    and every headline in report.waiting { is_current(headline, now, moves) }
}

spec fn is_current(headline: Headline, now: Season, moves: Int) -> Bool {
  match headline {
    :new_season(which) => which == now
    :move(place, _) => place == moves - 1
    :other(_) => true
  }
}

table event_headline(what: What) -> Str? {
  :joined => "Two burrows have met, and are now one."
  :met    => "Two tunnels have met, and made a shortcut."
  :fooled => "A crew dug all the way to a thump, and found nobody."
  :found  => "A tuber! There may be more close by."
  :born   => "The larder is full enough for a new pup."
  else    => none
}

table season_headline(season: Season) -> Str {
  :green   => "The drought is over, and a new year begins green."
  :drought => "A drought has begun. The soil bakes hard, and nothing grows."
}

// A headline stays up at least this long, unless two burrows meet, the season changes or a worker
// is sent to another nest.
const reading_seconds = 6.0

pub fn Report.of(world: World) -> Report {
  claim is_up_to_date(result)

  var report = Report { news_time: world.time() }
  report.read_figures(world)
  report
}

pub fn Report.updated(self, world: World) -> Report {
  claim result.calendar.season == season.at(world.time())
  claim result.moves == world.colony.moves.size
  claim if is_up_to_date(self) { is_up_to_date(result) }

  var report = copy self
  report.read_news(world)
  report.read_figures(world)
  report
}

fn Report.read_figures(edit self, world: World) {
  colony = world.colony
  @ledger = colony.burrow.earth.ledger()
  @calendar = Calendar.at(world.time())
  @households = colony.families.map(family => Household.of(family))
  @census = colony.burrow.earth.census()
  @born = colony.count_of(:born)
  @leavers = colony.leavers.size
  @moves = colony.moves.size
  @tubers = colony.count_of(:found)
  @joins = colony.count_of(:joined)
  @meetings = colony.count_of(:joined) + colony.count_of(:met)
  @fooled = colony.count_of(:fooled)
}

// It goes by what has changed since the figures were last read.
fn Report.read_news(edit self, world: World) {
  require @moves <= world.colony.moves.size
  spec was_up_to_date = is_up_to_date(old self)
  claim if was_up_to_date {
    is_all_current(self, season.at(world.time()), world.colony.moves.size)
  }

  (colony, now) = (world.colony, world.time())
  for id in colony.leavers[@leavers..] {
    invariant if was_up_to_date { is_up_to_date(self) }

    @waiting.push(:other(story.leaver_headline(id, world)))
  }

  for place in @moves..colony.moves.size {
    invariant if was_up_to_date { is_all_current(self, @calendar.season, place) }

    @break_in(:move(place, colony.moves[place]), now)
  }

  if season.at(now) != @calendar.season { @break_in(:new_season(season.at(now)), now) }
  if colony.count_of(:joined) > @joins and event_headline(:joined) is some(text) {
    @break_in(:other(text), now)
  }

  if now <= @news_time + reading_seconds { return }

  if not @waiting.is_empty() {
    (@headline, @news_time, @must_be_read) = (@waiting.remove(0), now, true)
    return
  }

  for event in reverse colony.events {
    if event.time <= @news_time + reading_seconds { return }
    text = event_headline(event.what) else continue
    (@headline, @news_time, @must_be_read) = (:other(text), event.time, false)
    return
  }
}

fn Report.break_in(edit self, take headline: Headline, now: F64) {
  if @must_be_read and now < @news_time + reading_seconds { @waiting.insert(0, @headline) }
  @waiting.retain(earlier => not overtakes(headline, earlier))
  (@headline, @news_time, @must_be_read) = (headline, now, true)
}

fn overtakes(later: Headline, earlier: Headline) -> Bool {
  (later, earlier) is (:new_season(_), :new_season(_)) | (:move(_, _), :move(_, _))
}

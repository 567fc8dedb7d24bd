// The figures and the news that the page shows.
import ../colony/colony { Colony }
import ../colony/events { Event, What }
import ../colony/family { Family }
import ../rules/earth { Census, Ledger }
import ../rules/season { Season }
import ../world { World }

// `seconds_left` is what remains of the season, counting a second that has been started.
pub data Calendar { year: Int, season: Season, seconds_left: Int }

fn Calendar.at(time: F64) -> Calendar {
  seconds_left = (season.end_of(time) - time).ceil().to_int_clamped()
  Calendar { year: season.year_at(time), season: season.at(time), seconds_left }
}

pub data Household { members: Int, bites: Int, is_hungry: Bool }

fn Household.of(family: Family) -> Household {
  Household { members: family.members, bites: family.bites(), is_hungry: family.is_hungry() }
}

// `joins` counts the meetings of separate burrows, and `news_time` is when the news happened.
pub data Report {
  ledger: Ledger = Ledger {},
  calendar: Calendar = Calendar.at(0.0),
  households: List<Household> = [],
  census: Census = Census {},
  born: Int = 0,
  tubers: Int = 0,
  joins: Int = 0,
  meetings: Int = 0,
  fooled: Int = 0,
  news: Text = "Three blind families dig for food, and listen for each other.",
  news_time: F64 = 0.0,
}

table headline(what: What) -> Str? {
  :joined => "Two burrows have met, and are now one."
  :met    => "Two tunnels have met, and made a shortcut."
  :fooled => "A crew dug all the way to a thump, and found nobody."
  :found  => "A tuber! There may be more close by."
  :born   => "The larder is full enough for a new pup."
  else    => none
}

// A headline stays up at least this long, unless two burrows meet.
const reading_seconds = 6.0

pub fn Report.of(world: World) -> Report {
  Report { joins: world.colony.count_of(:joined), news_time: world.time() }.updated(world)
}

fn Report.fresh_news(self, colony: Colony) -> Event? {
  if colony.count_of(:joined) > @joins { return colony.events.last_where(it => it.what == :joined) }
  colony.events.last_where(
    it => it.time > @news_time + reading_seconds and headline(it.what) is not none
  )
}

pub fn Report.updated(self, world: World) -> Report {
  colony = world.colony
  event = @fresh_news(colony)
  Report {
    ledger: colony.burrow.earth.ledger(),
    calendar: Calendar.at(world.time()),
    households: colony.families.map(family => Household.of(family)),
    census: colony.burrow.earth.census(),
    born: colony.count_of(:born),
    tubers: colony.count_of(:found),
    joins: colony.count_of(:joined),
    meetings: colony.count_of(:joined) + colony.count_of(:met),
    fooled: colony.count_of(:fooled),
    news: if event is some(it) and headline(it.what) is some(text) { text } else { @news },
    news_time: event?.time else @news_time,
  }
}

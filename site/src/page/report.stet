// The figures and the news that the page shows.
import ../colony/colony { Colony }
import ../colony/events { Event, What }
import ../rules/earth { Ledger }
import ../world { World }

// `joins` counts the meetings of separate burrows, and `news_time` is when the news happened.
pub data Report {
  ledger: Ledger = Ledger {},
  rats: Int = 0,
  tubers: Int = 0,
  joins: Int = 0,
  meetings: Int = 0,
  fooled: Int = 0,
  larder: Int = 0,
  is_hungry: Bool = false,
  news: Text = "Three blind families dig for food, and listen for each other.",
  news_time: F64 = 0.0,
}

table headline(what: What) -> Str? {
  :joined => "Two burrows have met, and are now one."
  :met    => "Two tunnels have met, and made a shortcut."
  :fooled => "A crew dug all the way to a thump, and found nobody."
  :found  => "A tuber! There may be more close by."
  :born   => "The larder is full enough for a new pup."
  else    => none
}

// A headline stays up at least this long, unless two burrows meet.
const reading_seconds = 6.0

pub fn Report.of(world: World) -> Report {
  Report { joins: world.colony.count_of(:joined), news_time: world.time() }.updated(world)
}

fn Report.fresh_news(self, colony: Colony) -> Event? {
  if colony.count_of(:joined) > @joins { return colony.events.last_where(it => it.what == :joined) }
  colony.events.last_where(
    it => it.time > @news_time + reading_seconds and headline(it.what) is not none
  )
}

pub fn Report.updated(self, world: World) -> Report {
  colony = world.colony
  event = @fresh_news(colony)
  Report {
    ledger: colony.burrow.earth.ledger(),
    rats: colony.burrow.earth.census().here,
    tubers: colony.count_of(:found),
    joins: colony.count_of(:joined),
    meetings: colony.count_of(:joined) + colony.count_of(:met),
    fooled: colony.count_of(:fooled),
    larder: colony.families.sum(family => family.bites()),
    is_hungry: colony.families.any(family => family.is_hungry()),
    news: if event is some(it) and headline(it.what) is some(text) { text } else { @news },
    news_time: event?.time else @news_time,
  }
}

// The figures and the news that the page shows.
import ../colony/events { What }
import ../rules/earth { Ledger }
import ../world { World }

// `news_time` is when the news happened.
pub data Report {
  ledger: Ledger = Ledger {},
  rats: Int = 0,
  tubers: Int = 0,
  meetings: Int = 0,
  fooled: Int = 0,
  larder: Int = 0,
  is_hungry: Bool = false,
  news: Text = "Three blind families dig for food, and listen for each other.",
  news_time: F64 = 0.0,
}

table headline(what: What) -> Str? {
  :joined => "Two burrows have met, and are now one."
  :met    => "Two tunnels have met, and made a shortcut."
  :fooled => "A crew dug all the way to a thump, and found nobody."
  :found  => "A tuber! There may be more close by."
  :born   => "The larder is full enough for a new pup."
  else    => none
}

// A headline stays up at least this long, unless two burrows meet.
const reading_seconds = 6.0

pub fn Report.of(world: World) -> Report { Report { news_time: world.time() }.updated(world) }

pub fn Report.updated(self, world: World) -> Report {
  colony = world.colony
  event = colony.events.last_where(it => {
    is_due = it.time > @news_time + (if it.what == :joined { 0.0 } else { reading_seconds })
    is_due and headline(it.what) is not none
  })

  Report {
    ledger: colony.burrow.earth.ledger(),
    rats: colony.rats.size,
    tubers: colony.count_of(:found),
    meetings: colony.count_of(:joined) + colony.count_of(:met),
    fooled: colony.count_of(:fooled),
    larder: colony.families.sum(family => family.bites()),
    is_hungry: colony.families.any(family => family.is_hungry()),
    news: if event is some(it) and headline(it.what) is some(text) { text } else { @news },
    news_time: event?.time else @news_time,
  }
}

// The figures that the page shows. They're read afresh from the world in each frame.
import ../colony/family { Family }
import ../rules/earth { Census, Ledger }
import ../rules/season { Season }
import ../world { World }

// `seconds_left` is what remains of the season, counting a second that has been started.
pub data Calendar { year: Int, season: Season, seconds_left: Int }

fn Calendar.at(time: F64) -> Calendar {
  seconds_left = (season.end_of(time) - time).ceil().to_int_clamped()
  Calendar { year: season.year_at(time), season: season.at(time), seconds_left }
}

pub data Household { members: Int, bites: Int, is_hungry: Bool }

fn Household.of(family: Family) -> Household {
  Household { members: family.members, bites: family.bites(), is_hungry: family.is_hungry() }
}

pub data Figures {
  ledger: Ledger = Ledger {},
  calendar: Calendar = Calendar.at(0.0),
  households: List<Household> = [],
  census: Census = Census {},
  born: Int = 0,
  tubers: Int = 0,
  meetings: Int = 0,
  fooled: Int = 0,
}

pub fn Figures.of(world: World) -> Figures {
  claim result.calendar.season == season.at(world.time())

  colony = world.colony
  Figures {
    ledger: colony.burrow.earth.ledger(),
    calendar: Calendar.at(world.time()),
    households: colony.families.map(family => Household.of(family)),
    census: colony.burrow.earth.census(),
    born: colony.count_of(:born),
    tubers: colony.count_of(:found),
    meetings: colony.count_of(:joined) + colony.count_of(:met),
    fooled: colony.count_of(:fooled),
  }
}

// The headline that the page shows, and those that are waiting for their turn.
import ../colony/colony { Move }
import ../colony/events { What }
import ../rules/season { Season }
import ../world { World }
import ./story

// A headline stays up at least this long, unless two burrows meet, the season changes or a worker
// is sent to another nest.
const reading_seconds = 6.0

// A season's headline and a move's can go out of date. `place` is the move's in the colony's list.
type Headline = new_season(Season) | move(place: Size, what: Move) | other(Text)

// A headline that has been up `since` a time. A meeting of burrows, a new season, a leaver and a
// move `must_be_read`.
data Bulletin { headline: Headline, since: F64, must_be_read: Bool }

fn Bulletin.read_by(self) -> F64 { @since + reading_seconds }

// How far the world had got when the news last looked. `joins` counts the meetings of separate
// burrows.
data Seen { season: Season = :green, leavers: Size = 0, moves: Size = 0, joins: Int = 0 }

fn Seen.of(world: World) -> Seen {
  Seen {
    season: season.at(world.time()),
    leavers: world.colony.leavers.size,
    moves: world.colony.moves.size,
    joins: world.colony.count_of(:joined),
  }
}

// Headlines that must be read are kept `waiting` for their turn, unless a later season or move
// overtakes them. Any other is dropped if it comes at a busy time.
pub type News { up: Bulletin, waiting: List<Headline> = [], seen: Seen }

// This is for a page that has no world yet.
pub fn News.new() -> News { News { up: opening(0.0), seen: Seen {} } }

pub fn News.of(world: World) -> News {
  claim is_up_to_date(result)

  News { up: opening(world.time()), seen: Seen.of(world) }
}

pub fn News.updated(self, world: World) -> News {
  claim result.seen.season == season.at(world.time())
  claim result.seen.moves == world.colony.moves.size
  claim if is_up_to_date(self) { is_up_to_date(result) }

  var news = copy self
  news.catch_up(world)
  news.put_up_next(world)
  news
}

// Takes in all that must be read, of what has happened since it last looked.
fn News.catch_up(edit self, world: World) {
  require @seen.moves <= world.colony.moves.size
  spec was_up_to_date = is_up_to_date(old self)
  claim @seen.season == season.at(world.time()) and @seen.moves == world.colony.moves.size
  claim if was_up_to_date { is_up_to_date(self) }

  (colony, now) = (world.colony, world.time())
  after = Seen.of(world)
  before = replace(edit @seen, after)
  for id in colony.leavers[before.leavers..] {
    invariant if was_up_to_date { is_all_current(self, before.season, before.moves) }

    @waiting.push(:other(story.leaver_headline(id, world)))
  }

  for place in before.moves..after.moves {
    invariant if was_up_to_date { is_all_current(self, before.season, place) }

    @break_in(:move(place, colony.moves[place]), now)
  }

  if after.season != before.season { @break_in(:new_season(after.season), now) }
  if after.joins > before.joins and event_headline(:joined) is some(text) {
    @break_in(:other(text), now)
  }
}

fn News.break_in(edit self, take headline: Headline, now: F64) {
  if @up.must_be_read and now < @up.read_by() { @waiting.insert(0, @up.headline) }
  @waiting.retain(earlier => not overtakes(headline, earlier))
  @up = Bulletin { headline, since: now, must_be_read: true }
}

fn overtakes(later: Headline, earlier: Headline) -> Bool {
  (later, earlier) is (:new_season(_), :new_season(_)) | (:move(_, _), :move(_, _))
}

// Once a headline has been read, it gives way to the first that's waiting, or else to the latest
// thing that has happened since.
fn News.put_up_next(edit self, world: World) {
  claim @seen == old @seen
  claim if is_up_to_date(old self) { is_up_to_date(self) }

  if world.time() <= @up.read_by() { return }
  if not @waiting.is_empty() {
    @up = Bulletin { headline: @waiting.remove(0), since: world.time(), must_be_read: true }
    return
  }

  for event in reverse world.colony.events {
    if event.time <= @up.read_by() { return }
    text = event_headline(event.what) else continue
    @up = Bulletin { headline: :other(text), since: event.time, must_be_read: false }
    return
  }
}

// ## The words

pub fn News.text(self) -> Text {
  match @up.headline {
    :new_season(which) => season_headline(which)
    :move(_, move) => story.move_headline(move)
    :other(text) => text
  }
}

fn opening(since: F64) -> Bulletin {
  text = "Three blind families dig for food, and listen for each other."
  Bulletin { headline: :other(text), since, must_be_read: false }
}

table event_headline(what: What) -> Str? {
  :joined => "Two burrows have met, and are now one."
  :met    => "Two tunnels have met, and made a shortcut."
  :fooled => "A crew dug all the way to a thump, and found nobody."
  :found  => "A tuber! There may be more close by."
  :born   => "The larder is full enough for a new pup."
  else    => none
}

table season_headline(season: Season) -> Str {
  :green   => "The drought is over, and a new year begins green."
  :drought => "A drought has begun. The soil bakes hard, and nothing grows."
}

// ## The news is never stale

// No headline, up or waiting, is of the other season or of any move but the latest.
spec fn is_up_to_date(news: News) -> Bool {
  is_all_current(news, news.seen.season, news.seen.moves)
}

spec fn is_all_current(news: News, now: Season, moves: Int) -> Bool {
  is_current(news.up.headline, now, moves)
    and every headline in news.waiting { is_current(headline, now, moves) }
}

spec fn is_current(headline: Headline, now: Season, moves: Int) -> Bool {
  match headline {
    :new_season(which) => which == now
    :move(place, _) => place == moves - 1
    :other(_) => true
  }
}

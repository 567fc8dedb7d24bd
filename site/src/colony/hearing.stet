// Mole rats signal by drumming their heads on the roof of a tunnel. A listener gets a place and a
// loudness, and can't tell a relative's thump from the viewer's tap.
import shading { Vec2 }
import ../desert/land
import ./burrow { Burrow }
import ./events { Event, What }
import ./paths { Survey }

// Units a second.
pub const sound_speed: F32 = 15

// How far through the ground each kind of event can be felt.
pub table range_of(what: What) -> F32 {
  :thumped => 20
  :tapped  => 30
  else     => 0
}

// `loudness` falls from 1 at the source to 0 at the end of its range.
pub data Sound { source: Vec2, loudness: F32, made_at: F64 }

// The latest sound to have reached a place, of those that were made after `since`.
pub fn latest_at(ear: Vec2, events: [Event], since: F64, now: F64) -> Sound? {
  event = try events.last_where(event => {
    reached = min(F32(now - event.time) * sound_speed, range_of(event.what))
    event.time > since and land.distance(event.at, ear) < reached
  })

  loudness = 1 - land.distance(event.at, ear) / range_of(event.what)
  Sound { source: event.at, loudness, made_at: event.time }
}

// Whether a sound came from somewhere that's a long way round by tunnel, or has no known tunnel.
pub fn seems_shortcut(source: Vec2, survey: Survey, burrow: Burrow) -> Bool {
  straight = land.distance(burrow.point(survey.cells[0]), source)
  walk = land.cells_near(source, 1.8).filter_map(cell => survey.steps_to(cell)).min()
  walk is none or F32(walk else 0) > straight * 2 + 10
}

// Mole rats signal by drumming their heads on the roof of a tunnel. A listener gets a place and a
// loudness, and can't tell a relative's thump from the viewer's tap.
import shading { Vec2 }
import ../desert/land
import ./burrow { Burrow }
import ./events { Event, What }
import ./paths { Survey }

// Units a second.
pub const sound_speed: F32 = 15

// How far through the ground each kind of event can be felt.
pub table range_of(what: What) -> F32 {
  :thumped => 20
  :tapped  => 30
  else     => 0
}

// `loudness` falls from 1 at the source to 0 at the end of its range.
pub data Sound { source: Vec2, loudness: F32 }

// Where a listener was, and when.
pub data Ear { at: Vec2, time: F64 }

fn Ear.has_been_reached_by(self, event: Event) -> Bool {
  land.distance(event.at, @at) < min(F32(@time - event.time) * sound_speed, range_of(event.what))
}

// The sounds that have arrived between one moment and the next.
pub fn sounds_between(before: Ear, now: Ear, events: [Event]) -> List<Sound> {
  events
    .filter(event => now.has_been_reached_by(event) and not before.has_been_reached_by(event))
    .map(event => Sound {
      source: event.at,
      loudness: 1 - land.distance(event.at, now.at) / range_of(event.what),
    })
}

// Whether a sound came from somewhere that's a long way round by tunnel, or has no known tunnel.
pub fn seems_shortcut(source: Vec2, survey: Survey, burrow: Burrow) -> Bool {
  straight = land.distance(burrow.point(survey.cells[0]), source)
  walks = land.cells_near(source, 1.8).filter_map(cell => survey.steps_to(cell))
  walks.all(steps => F32(steps) > straight * 2 + 10)
}

// A watch keeps the view on one animal, and its card up to date. It lasts until the animal climbs
// out, a gesture lets go of it, or the viewer asks for something else: another click with Watch,
// Stop watching or New desert.
import extra/gestures { Motion }
import ../colony/rat { RatId }
import ../world { World }
import ./gesture { Gesture }
import ./lens { Gap, Lens }
import ./story { Portrait }

const watching_zoom = 2.5

// The view `is_closing_in` on the animal at first, and after that the viewer may zoom as they like.
pub type Watch { pub readonly portrait: Portrait, is_closing_in: Bool = true }

pub fn Watch.of(id: RatId, world: World) -> Watch { Watch { portrait: story.portrait(id, world) } }

pub fn Watch.id(self) -> RatId { @portrait.id }

// Follows the animal for a frame. Returns the watch as it goes on, or none if the animal has left.
pub fn Watch.follow(self, world: World, edit lens: Lens, gap: Gap, seconds: F64) -> Watch? {
  rat = world.colony.rats[@id()]
  if not rat.is_here() { return none }

  is_closing_in = @is_closing_in and lens.zoom() < watching_zoom and lens.can_zoom_in()
  if is_closing_in { lens.zoom_by(1.0 + seconds * 2.0) }
  lens.follow(rat.position(world.colony.burrow), gap, seconds)
  Watch { portrait: story.portrait(rat.id, world), is_closing_in }
}

// Looking elsewhere lets go of the animal, and zooming doesn't.
pub table is_ended_by(gesture: Gesture) -> Bool {
  :drag or :arrow_key            => true
  :pinch or :scroll or :zoom_key => false
}

// A pinch or a scroll also pans, but not while the view is on an animal.
pub fn zoom_only(motion: Motion) -> Motion { Motion { ..motion, dx: 0.0, dy: 0.0 } }

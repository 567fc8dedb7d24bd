// Tells apart the ways in which the viewer moves the view.
import browser
import extra/gestures { Motion, Pointers }

// A drag is with the mouse or one finger.
pub type Gesture = drag | pinch | scroll | arrow_key | zoom_key

// This is for a key that moves the view. All but the arrows zoom.
pub fn of_key(event: KeyEvent) -> Gesture {
  if event.key.starts_with("Arrow") { :arrow_key } else { :zoom_key }
}

// The mouse or the fingers that are down on the picture.
pub type Touch { pointers: Pointers, has_had_two: Bool = false }

pub fn Touch.new() -> Touch { Touch { pointers: Pointers.new() } }

// Once a second finger has landed, it's a pinch until every finger has lifted, since fingers seldom
// leave the glass together.
pub fn Touch.is_pinch(self) -> Bool { @has_had_two and @pointers.count() > 0 }

pub fn Touch.press(edit self, event: PointerEvent) {
  @pointers.press(event)
  @has_had_two = @pointers.count() > 1
}

// Returns none if the pointer isn't down, or if its press may still be a click.
pub fn Touch.move(edit self, event: PointerEvent) -> (Gesture, Motion)? {
  motion = try @pointers.move(event)
  (if @is_pinch() { Gesture.pinch } else { Gesture.drag }, motion)
}

// Returns whether it was a click.
pub fn Touch.lift(edit self, event: PointerEvent) -> Bool { @pointers.lift(event) }

pub fn Touch.cancel(edit self, event: PointerEvent) { @pointers.cancel(event) }

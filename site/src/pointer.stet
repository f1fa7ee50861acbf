import browser
import vectors { Vec2, vec2 }
import extra/gestures { Motion, Pointers }

// Whether a pointer that's moving is still pressed. A browser doesn't always report a release, as
// when a menu opens. `event.pressure` wouldn't do, since some devices give 0 throughout a press.
pub fn is_down(event: PointerEvent) -> Bool {
  if event.touch { return true }
  mouse = browser.event_of(event.handle)?.as<MouseEvent>() else panic("it's too late to ask")
  (mouse.buttons & 1) == 1
}

// A press that strays more than this many pixels is a drag.
const tap_slack = 6.0

// Tells taps from drags. By itself, extra/gestures would give a mouse 4 pixels and a finger 10.
pub type Presses {
  pointers: Pointers = Pointers.new(),
  // The pointer that may still be tapping, and where it went down.
  tap: (Int, Vec2<F64>)? = none,
}

pub fn Presses.new() -> Presses { Presses {} }

pub fn Presses.press(edit self, event: PointerEvent) {
  @pointers.press(as_mouse(event))
  @tap = if @pointers.count() == 1 { some((event.id, vec2(event.x, event.y))) } else { none }
}

// This is none unless the pointer is dragging. A drag's first motion includes the slack.
pub fn Presses.move(edit self, event: PointerEvent) -> Motion? {
  if @tap_so_far(event) is not none { return none }
  @forget_tap(event)
  @pointers.move(as_mouse(event))
}

// Returns where the press began, if it was a tap.
pub fn Presses.lift(edit self, event: PointerEvent) -> Vec2<F64>? {
  tapped = @tap_so_far(event)
  @cancel(event)
  tapped
}

pub fn Presses.cancel(edit self, event: PointerEvent) {
  @forget_tap(event)
  @pointers.cancel(event)
}

fn Presses.tap_so_far(self, event: PointerEvent) -> Vec2<F64>? {
  (id, start) = try @tap
  is_near = (vec2(event.x, event.y) - start).length() <= tap_slack
  if id == event.id and is_near { some(start) } else { none }
}

fn Presses.forget_tap(edit self, event: PointerEvent) {
  if @tap?.0 == event.id { @tap = none }
}

// A mouse's slack is within ours, so the drag begins as soon as the tap is over.
fn as_mouse(event: PointerEvent) -> PointerEvent {
  PointerEvent { ..event, touch: false, pen: false }
}

import browser

// Whether a pointer that's moving is still pressed. A browser doesn't always report a release, as
// when a menu opens. `event.pressure` wouldn't do, since some devices give 0 throughout a press.
pub fn is_down(event: PointerEvent) -> Bool {
  if event.touch { return true }
  mouse = browser.event_of(event.handle)?.as<MouseEvent>() else panic("it's too late to ask")
  (mouse.buttons & 1) == 1
}

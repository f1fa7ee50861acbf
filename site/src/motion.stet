// Calls `step` on each frame, with a number that eases up to 1.
pub fn animate(seconds: F64, step: fn(F64)) {
  var last_frame = await Window.next_frame(), elapsed = 0.0
  while elapsed < seconds {
    step(ease(elapsed / seconds))
    now = await Window.next_frame()

    // A hidden tab gets no frames, so a long gap counts as a short one.
    elapsed += min(now - last_frame, 250.0) / 1000.0
    last_frame = now
  }

  step(1.0)
}

fn ease(progress: F64) -> F64 { progress * progress * (3.0 - 2.0 * progress) }

pub fn is_reduced() -> Bool { Window.matches_media("(prefers-reduced-motion: reduce)") }

// In a short window, the player has scrolled down to reach the buttons.
pub fn scroll_to_stage() { Window.scroll_into_view("stage") }

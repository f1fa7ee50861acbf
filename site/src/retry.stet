// A browser doesn't say when its storage has room again, so a save that failed is tried every so
// often.
const gap = 2s

// Waits and then calls `save`, over and over, until that returns true.
pub fn until_saved(save: fn() -> Bool) {
  loop {
    await wait()
    if save() { return }
  }
}

fn wait() {
  due = Clock.monotonic() + gap
  await sleep(gap)

  // A tab that has stalled runs its timers before it hears what other tabs saved meanwhile. If it
  // saved at once, it could wipe that out.
  if Clock.monotonic() > due + 10ms { await sleep(250ms) }
}

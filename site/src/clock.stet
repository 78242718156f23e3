// The time that passes from one of the browser's frames to the next.

// After a stall, the ride loses time rather than leap ahead of the player.
const longest_frame_ms = 100.0

// Gives `step` the length of each frame in milliseconds, until the task that called this stops.
pub fn each_frame(step: fn(F64)) {
  var last_frame = await Window.next_frame()
  loop {
    now = await Window.next_frame()
    step(min(now - last_frame, longest_frame_ms))
    last_frame = now
  }
}

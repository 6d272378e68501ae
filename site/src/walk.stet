// The family's walk through the meadow.
import ./scene
import ./stride { Stride }

pub var is_on = false

// How long this walk has lasted, and how long all of them have, which is what moves the meadow.
pub var seconds = 0.0
pub var total_seconds = 0.0

// This is worked out only once it's needed, and then kept for as long as the outline is the same.
pub live stride = scene.animal.map(animal => Stride.of(animal))

pub fn toggle() {
  if @is_on { stop() } else { @is_on = true }
}

pub fn stop() {
  @is_on = false
  @seconds = 0.0
}

task stroll {
  run while @is_on

  var last_frame = await Window.next_frame()
  while scene.has_family {
    now = await Window.next_frame()

    // A hidden tab gets no frames, so a long gap counts as a short one.
    passed = min(now - last_frame, 100.0) / 1000.0
    last_frame = now
    @seconds += passed
    @total_seconds += passed
  }

  stop()
}

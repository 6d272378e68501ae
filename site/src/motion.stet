// The clocks behind everything that moves.
import ./arrival { arrival_seconds, eased }
import ./hand
import ./scene

const glide_seconds = 0.7
const jump_seconds = 0.45

// The part of the paper that the stage shows. It follows the scene's framing, but not while a line
// is being drawn, which would bend it.
pub var view = scene.framing
var framed_screen = scene.screen

// How long it is since the young began to step out.
pub var arrived_seconds = 0.0

// How many times they've been asked to do it again.
var encores = 0

pub fn arrive_again() {
  @arrived_seconds = 0.0
  @encores += 1
}

// The youngster that's jumping for joy, and how far through its jump it is.
pub var jump: (Int, F64)? = none

pub action tickle(index: Int) {
  skip if running

  await play(jump_seconds, seconds => @jump = (index, seconds / jump_seconds))
  @jump = none
}

task follow_framing {
  run while not hand.is_busy
  restart on scene.framing

  from = @view
  if @framed_screen == scene.screen and from != scene.framing {
    await play(
      glide_seconds,
      seconds => @view = from.toward(scene.framing, eased(seconds / glide_seconds)),
    )
  }

  // When the window changes shape, gliding would show a view of the wrong shape on the way.
  @view = scene.framing
  @framed_screen = scene.screen
}

task arrive {
  restart on scene.has_family, @encores

  @arrived_seconds = 0.0
  if scene.has_family {
    await play(arrival_seconds, seconds => @arrived_seconds = seconds)
  }
}

// Calls `show` with the time for each frame, and lastly with `length` itself.
fn play(length: F64, show: fn(F64)) {
  if not Window.matches_media("(prefers-reduced-motion: reduce)") {
    start = await Window.next_frame()
    loop {
      seconds = (await Window.next_frame() - start) / 1000.0
      if seconds >= length { break }
      show(seconds)
    }
  }

  show(length)
}

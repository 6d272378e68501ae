// Which part of the paper the stage shows.
import ./drawing { Stroke }
import ./geometry { Point, Rect, mix, point }

// A fresh sheet has this area, whatever its shape, so the pen feels the same on any screen.
const sheet_area = 2_800_000.0
const sheet_center = point(1000.0, 625.0)

// The stage's size, and how much of it the prompt above and the buttons below may hide, in pixels.
pub data Screen { width: F64, height: F64, above: F64 = 56.0, below: F64 = 56.0 }

pub fn Screen.aspect(self) -> F64 { @width / @height }

// Shows a fresh sheet, and more if what's been drawn doesn't fit on one.
pub fn Screen.sheet_view(self, drawn: Rect?) -> Rect {
  height = (sheet_area / @aspect()).sqrt()
  sheet = centered(sheet_center, height * @aspect(), height)
  wanted = sheet.joined(drawn else sheet)
  zoom = max(wanted.width() / @width, wanted.height() / @height)
  centered(wanted.center(), @width * zoom, @height * zoom)
}

// Shows a family as large as it can be, clear of the prompt above it and the buttons below.
pub fn Screen.family_view(self, family: Rect) -> Rect {
  wanted = family.padded(0.03 * family.longest_side())

  // A window may be so low that nothing is clear, and there still has to be a view.
  clear_height = max(@height - @above - @below, 1.0)

  // A tiny drawing isn't blown up so far that the pen would be too fat to use.
  least_zoom = 0.5 * @sheet_view(none).width() / @width
  zoom = max(max(wanted.width() / @width, wanted.height() / clear_height), least_zoom)
  center = wanted.center() + point(0.0, (@below - @above) / 2.0 * zoom)
  centered(center, @width * zoom, @height * zoom)
}

// Widens a view just enough to take in the scenery. It keeps its center, so the answer depends only
// on what sticks out furthest, and a new line that's in view can't change it.
pub fn widened(view: Rect, scenery: [Stroke]) -> Rect {
  var wanted = view
  for stroke in scenery {
    wanted = wanted.joined(stroke.bounds().padded(stroke.ink.tip.width / 2.0))
  }

  across = max(view.left - wanted.left, wanted.right - view.right) / view.width()
  down = max(view.top - wanted.top, wanted.bottom - view.bottom) / view.height()
  zoom = 1.0 + 2.0 * max(across, down)
  if wanted == view {
    view
  } else {
    centered(view.center(), view.width() * zoom, view.height() * zoom)
  }
}

// The point of the paper that's under a pixel. One beyond the stage is moved to its edge.
pub fn Screen.point_at(self, view: Rect, x: F64, y: F64) -> Point {
  point(
    mix(view.left, view.right, (x / @width).clamp(0.0, 1.0)),
    mix(view.top, view.bottom, (y / @height).clamp(0.0, 1.0)),
  )
}

fn centered(center: Point, width: F64, height: F64) -> Rect {
  Rect {
    left: center.x - width / 2.0,
    top: center.y - height / 2.0,
    right: center.x + width / 2.0,
    bottom: center.y + height / 2.0,
  }
}

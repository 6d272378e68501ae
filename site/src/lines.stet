// Strokes in the form that SVG wants.
import ./drawing { Ink, Stroke }
import ./geometry { Point }

pub data Line { ink: Ink, path: Text, width: F64 }

pub fn Line.as_drawn(stroke: Stroke) -> Line {
  Line { ink: stroke.ink, path: path_through(stroke.points()), width: stroke.ink.tip.width }
}

// The line starts with a step of no length, so that a single point shows as a dot.
pub fn path_through(points: [Point]) -> Text {
  var path = "M {pair(points.first() else return "")} L"
  for p in points { path.add(" {pair(p)}") }
  path
}

fn pair(p: Point) -> Text { "{tenths(p.x)},{tenths(p.y)}" }

fn tenths(n: F64) -> F64 { (n * 10.0).round() / 10.0 }

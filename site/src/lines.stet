// Strokes in the form that SVG wants.
import ./drawing { Ink, Stroke }
import ./geometry { Point }
import ./lattice { Lattice, magnification }
import ./likeness { Pinned, carry_strokes }
import ./net { Knot, Net }

pub data Line { ink: Ink, start: Point, path: Text, width: F64 }

fn Line.through(points: [Point], ink: Ink, width: F64) -> Line {
  Line { ink, start: points[0], path: path_through(points), width }
}

pub fn Line.as_drawn(stroke: Stroke) -> Line {
  Line.through(stroke.points(), stroke.ink, stroke.ink.tip.width)
}

// The adult's strokes, as they are on the relative that has this net. A patch of paint or an eye
// grows and shrinks with the part that it's on.
pub fn carried_lines(adult: [Pinned], lattice: Lattice, net: Net) -> List<Line> {
  // No stroke and no point of one is lost on the way to the SVG.
  claim result.size == adult.size
  claim every i, stroke in adult {
    result[i].ink == stroke.ink
      and result[i].path == path_through(stroke.pins.map(pin => lattice.point(net.carry(pin))))
  }

  carried = carry_strokes(adult, net)
  List.filled_by(adult.size, i => {
    ink = carried[i].ink
    growth = if ink.tip is :brush | :eye { magnification(net, adult[i].pins) } else { 1.0 }
    Line.through(carried[i].spots.map(spot => lattice.point(spot)), ink, ink.tip.width * growth)
  })
}

pub fn carried_path(pins: [Knot], lattice: Lattice, net: Net) -> Text {
  path_through(pins.map(pin => lattice.point(net.carry(pin))))
}

pub fn carried_region(borders: [List<Knot>], lattice: Lattice, net: Net) -> Text {
  region_within(borders.map(pins => pins.map(pin => lattice.point(net.carry(pin)))))
}

pub fn region_within(borders: [List<Point>]) -> Text {
  borders.map(border => "{path_through(border)} Z").join(" ")
}

// The line starts with a step of no length, so that a single point shows as a dot.
pub fn path_through(points: [Point]) -> Text {
  var path = "M {pair(points.first() else return "")} L"
  for p in points { path.add(" {pair(p)}") }
  path
}

fn pair(p: Point) -> Text { "{tenths(p.x)},{tenths(p.y)}" }

fn tenths(n: F64) -> F64 { (n * 10.0).round() / 10.0 }

// A child's lines seldom quite meet. These are the straight bridges that might close the gaps.
import ./geometry { Point, distance, nearest_on_line }

// A bridge is onward if the line that it starts from was heading across it.
pub data Bridge { from: Point, to: Point, is_onward: Bool }

pub fn Bridge.length(self) -> F64 { distance(@from, @to) }

// `sure` bridges are too short to be anything but a slip. The others start where a line stops,
// which may be a gap in the outline or just the tip of a stick leg.
pub data Bridges { sure: List<Bridge> = [], possible: List<Bridge> = [] }

pub fn find_bridges(lines: [List<Point>], slip: F64) -> Bridges {
  var bridges = Bridges {}
  var ends = List<End>(), loose_ends = List<End>()
  for i, line in lines {
    for from_end in [line.list(), line.reversed()] {
      end = End.of(from_end, slip) else continue
      ends.push(end)
      bridge = end.bridge_to(nearest_ink(from_end, lines, i, slip) else continue)
      if bridge.length() <= slip {
        bridges.sure.push(bridge)
      } else {
        bridges.possible.push(bridge)
        loose_ends.push(end)
      }
    }
  }

  for end in loose_ends {
    others = loose_ends.filter(other => other.at != end.at).map(other => end.bridge_to(other.at))
    by_length = others.sorted_by(bridge => bridge.length())
    nearest = by_length.first() else continue

    // The nearest end may be a whisker's, so a close second is tried too.
    for bridge in by_length.first_items(2) {
      if bridge.length() <= 1.5 * nearest.length() { bridges.possible.push(bridge) }
    }
  }

  // An end isn't loose if a leg or the head joins on there, but it may still face another.
  for end in ends {
    facing = ends.filter(other => end.leads_to(other.at) and other.leads_to(end.at))
    nearest = facing.min_by(other => distance(other.at, end.at)) else continue
    if distance(nearest.at, end.at) > slip { bridges.possible.push(end.bridge_to(nearest.at)) }
  }

  bridges
}

// Where a line stops, and which way it was going.
type End { at: Point, way: Point, other_end: Point }

// The end at the start of `line`. A hook that's shorter than a slip doesn't count.
fn End.of(line: [Point], slip: F64) -> End? {
  at = try line.first()
  behind = line.first_where(p => distance(p, at) > slip) else at
  End { at, way: (at - behind).normalize_or_zero(), other_end: line[line.size - 1] }
}

// Whether a point is within 60 degrees of straight ahead, or is where the line began.
fn End.leads_to(self, p: Point) -> Bool {
  p == @other_end or @way.dot((p - @at).normalize_or_zero()) > 0.5
}

fn End.bridge_to(self, to: Point) -> Bridge { Bridge { from: @at, to, is_onward: @leads_to(to) } }

// The other ink that's nearest to the start of `line`, which is number `own` of `lines`.
fn nearest_ink(line: [Point], lines: [List<Point>], own: Int, slip: F64) -> Point? {
  from = try line.first()
  var landings = List<Point>()
  for i, other in lines {
    landing = if i == own { nearest_on_return(line, slip) } else { nearest_on_line(from, other) }
    landings.push(landing else continue)
  }

  try landings.min_by(landing => distance(landing, from))
}

// The point nearest to a line's start, once the line has gone away and begun to come back.
fn nearest_on_return(line: [Point], slip: F64) -> Point? {
  var farthest = 0.0
  for i, p in line {
    away = distance(p, line[0])
    if away < farthest - slip / 2.0 { return nearest_on_line(line[0], line[i..]) }
    farthest = max(farthest, away)
  }

  none
}

// A child's lines seldom quite meet. These are the straight bridges that might close the gaps.
import ./geometry { Point, distance, nearest_on_line }

pub data Bridge { from: Point, to: Point }

pub fn Bridge.length(self) -> F64 { distance(@from, @to) }

// `sure` bridges are too short to be anything but a slip. The others start from loose ends, which
// may be a gap in the outline or just the tip of a stick leg.
pub data Bridges { sure: List<Bridge> = [], possible: List<Bridge> = [] }

pub fn find_bridges(lines: [List<Point>], slip: F64) -> Bridges {
  var bridges = Bridges {}
  var loose_ends = List<Point>()
  for i, line in lines {
    for from_end in [line.list(), line.reversed()] {
      bridge = shortest_bridge(from_end, lines, i, slip) else continue
      if bridge.length() <= slip {
        bridges.sure.push(bridge)
      } else {
        bridges.possible.push(bridge)
        loose_ends.push(bridge.from)
      }
    }
  }

  for end in loose_ends {
    others = loose_ends.filter(other => other != end).sorted_by(other => distance(other, end))
    nearest = distance(others.first() else continue, end)

    // The nearest end may be a whisker's, so a close second is tried too.
    for other in others.first_items(2) {
      if distance(other, end) <= 1.5 * nearest {
        bridges.possible.push(Bridge { from: end, to: other })
      }
    }
  }

  bridges
}

// The bridge from the start of `line`, which is number `own` of `lines`, to the nearest other ink.
fn shortest_bridge(line: [Point], lines: [List<Point>], own: Int, slip: F64) -> Bridge? {
  from = try line.first()
  var landings = List<Point>()
  for i, other in lines {
    landing = if i == own { nearest_on_return(line, slip) } else { nearest_on_line(from, other) }
    landings.push(landing else continue)
  }

  Bridge { from, to: try landings.min_by(landing => distance(landing, from)) }
}

// The point nearest to a line's start, once the line has gone away and begun to come back.
fn nearest_on_return(line: [Point], slip: F64) -> Point? {
  var farthest = 0.0
  for i, p in line {
    away = distance(p, line[0])
    if away < farthest - slip / 2.0 { return nearest_on_line(line[0], line[i..]) }
    farthest = max(farthest, away)
  }

  none
}

// A ground is a long, level line that the animal stands on or over, and that its body doesn't need.
import ./core { Circle, Core }
import ./drawing { Stroke }
import ./geometry { Point, distance, nearest_on_line }
import ./pieces { joined_to, nearly }
import ./silhouette { Silhouette }

// Anything shorter may be a foot.
const shortest = 200.0

// A line that ends this near to the animal was meant to end on it.
const slip = 40.0

// The lines that aren't ground under the animal that was tapped.
pub fn without_ground(lines: [Stroke], tap: Point) -> List<Stroke> {
  level = lines.filter(line => is_level(line) and depth_below(line, tap) < 0.0)

  // A back or a belly may be level too. So all are left out, and put back from the top down unless
  // they're ground. Each is then judged by what's above it, and not by a second ground.
  var left_out = level.sorted_by(line => line.bounds().bottom)
  var above: Above? = none
  var is_outdated = true
  for line in copy left_out {
    if not left_out.has(line) { continue }
    whole = continued(line, level)

    // Putting lines back only adds to the animal, so what it hangs below needs no second look.
    if is_outdated and not (above is some(animal) and animal.sinks_below(line, whole)) {
      above = Above.at(tap, lines.filter(other => not left_out.has(other)))
      is_outdated = false
    }

    if above is some(animal) and animal.has_ground(line, whole, lines) { continue }
    left_out.retain(other => not other.dots.all(dot => whole.dots.has(dot)))
    is_outdated = true
  }

  lines.filter(line => not left_out.has(line))
}

fn is_level(line: Stroke) -> Bool {
  line.bounds().width() >= max(shortest, 3.0 * line.bounds().height())
}

// A ground or a belly may be drawn in several goes. This joins a line up with those that carry on
// from either of its ends.
fn continued(line: Stroke, level: [Stroke]) -> Stroke {
  var whole = left_to_right(line)
  others = level.map(left_to_right).sorted_by(other => other.dots[0].x)
  for other in others {
    if leads_to(whole, other) { whole.dots += other.dots }
  }

  for other in reverse others {
    if leads_to(other, whole) { whole.dots = other.dots + whole.dots }
  }

  whole
}

fn left_to_right(line: Stroke) -> Stroke {
  ends = ends_of(line)
  if ends[0].x <= ends[1].x { line } else { Stroke { ..line, dots: line.dots.reversed() } }
}

fn leads_to(line: Stroke, next: Stroke) -> Bool {
  (ends, next_ends) = (ends_of(line), ends_of(next))
  ends[0].x < next_ends[0].x and ends[1].x < next_ends[1].x and is_near(line, next_ends[0])
}

// The animal, as far as it's known without the line that's being judged.
type Above { lines: List<Stroke>, shape: Silhouette, head: Circle }

fn Above.at(tap: Point, others: [Stroke]) -> Above? {
  lines = joined_to(tap, others)
  shape = try Silhouette.of(lines)
  head = (try Core.find(shape, tap)).head
  Above { lines, shape, head }
}

// `whole` is the line, continued both ways.
fn Above.has_ground(self, line: Stroke, whole: Stroke, others: [Stroke]) -> Bool {
  (box, span) = (@shape.bounds, whole.bounds())
  is_under = min(span.right, box.right) - max(span.left, box.left) >= box.width() / 4.0
  if not is_under or @sinks_below(line, whole) { return false }

  // Legs hang from a stick body, and nothing else may join them to the head.
  deepest = @deepest_below(whole)
  if others.any(other => hangs_from(line, other, deepest)) { return false }

  if ends_of(whole).all(end => @shape.is_within(slip, end)) { return false }
  @has_stick_legs_on(whole) or not @is_closed_by(whole)
}

// Feet are often drawn through the ground. A line that runs right past the animal is hardly part of
// it, so more may hang below that, such as a name.
fn Above.deepest_below(self, whole: Stroke) -> F64 {
  (box, span) = (@shape.bounds, whole.bounds())
  runs_past = span.left < box.left and box.right < span.right
  max(nearly, box.height() / (if runs_past { 3.0 } else { 8.0 }))
}

fn Above.sinks_below(self, line: Stroke, whole: Stroke) -> Bool {
  deepest = @deepest_below(whole)
  @lines.any(own => reaches_below(line, own, deepest))
}

// Whether most of the body is open right up to its back without this line, as a dome is without its
// belly. The space between two legs may be larger than the body, but it has the body over it.
fn Above.is_closed_by(self, line: Stroke) -> Bool {
  // Going there and back, the line has no loose ends to be bridged to a snout or a tail.
  doubled = Stroke { ..line, dots: line.dots + line.dots.reversed() }
  closed = Silhouette.of_any(@lines + [doubled]) else panic("there's a line")
  (grid, thick) = (closed.grid, closed.thickest() / 3.0)
  var open = 0, covered = 0
  for column in 0..grid.columns {
    body = List
      .filled_by(grid.rows, row => grid.cell(column, row))
      .filter(cell => closed.thickness[cell] >= thick and not @head.has(grid.center(cell)))
    top = grid.center(body.first() else continue)
    if @shape.covers(top) { covered += body.size } else { open += body.size }
  }

  open > covered
}

// A stick body is open up to its back too. But it stands on four lines, and not on one arch, and
// its ground sticks out both ways.
fn Above.has_stick_legs_on(self, line: Stroke) -> Bool {
  standing = @lines.map(own => ends_of(own).filter(end => is_near(line, end)))
  standing.count(ends => ends.size == 1) >= 4
    and not standing.any(ends => ends is [a, b] and distance(a, b) >= shortest)
    and not ends_of(line).any(end => @shape.is_within(nearly, end))
}

fn hangs_from(line: Stroke, other: Stroke, depth: F64) -> Bool {
  reaches_below(line, other, depth) and other.points().any(p => is_near(line, p))
}

fn reaches_below(line: Stroke, other: Stroke, depth: F64) -> Bool {
  other.bounds().bottom > line.bounds().top + depth
    and other.points().any(p => depth_below(line, p) > depth)
}

fn ends_of(line: Stroke) -> List<Point> {
  [line.dots[0].point(), line.dots[line.dots.size - 1].point()]
}

fn is_near(line: Stroke, p: Point) -> Bool { distance(nearest_on(line, p), p) <= nearly }

// It's negative for a point that's above the line.
fn depth_below(line: Stroke, p: Point) -> F64 { p.y - nearest_on(line, p).y }

fn nearest_on(line: Stroke, p: Point) -> Point {
  nearest_on_line(p, line.points()) else panic("a stroke has a dot")
}

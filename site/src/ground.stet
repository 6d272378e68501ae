// A ground is a long, level line that the animal stands on or over, and that its body doesn't need.
import ./core { Circle, Core }
import ./drawing { Stroke }
import ./geometry { Point, distance, is_in_reach, nearest_on_line, points_along }
import ./pieces { joined_to, nearly }
import ./silhouette { Silhouette }

// Anything shorter may be a foot.
const shortest = 200.0

// A line that ends this near to the animal was meant to end on it.
const slip = 40.0

// The lines that aren't ground under the animal that was tapped.
pub fn without_ground(lines: [Stroke], tap: Point) -> List<Stroke> {
  level = lines.filter(line => is_level(line) and depth_below(line, tap) < 0.0)
  rightward = level.map(left_to_right).sorted_by(line => line.dots[0].x)

  // A back or a belly may be level too. So all are left out, and put back from the top down unless
  // they're ground. Each is then judged by what's above it, and not by a second ground.
  var left_out = level.sorted_by(line => line.bounds().bottom)
  var above: Above? = none
  var is_outdated = true, is_first_ground = true
  for line in copy left_out {
    if not left_out.has(line) { continue }
    whole = continued(line, rightward)

    // Putting lines back only adds to the animal, so what it plainly has needs no second look.
    if is_outdated and not (above is some(animal) and animal.plainly_has(line, whole)) {
      above = Above.at(tap, lines.filter(other => not left_out.has(other)))
      is_outdated = false
    }

    verdict = above?.verdict_on(line, whole, lines) else :part
    if verdict == :ground {
      // What's lower still, such as scribbled grass, is all ground unless the body needs it.
      if is_first_ground and above?.is_closed_by(left_out) == false { break }
      is_first_ground = false
    } else {
      left_out.retain(other => not other.dots.all(dot => whole.dots.has(dot)))
      if verdict == :part { is_outdated = true }
    }
  }

  lines.filter(line => not left_out.has(line))
}

// Putting back a line that's apart from the animal doesn't change the animal.
type Verdict = ground | apart | part

fn is_level(line: Stroke) -> Bool {
  line.bounds().width() >= max(shortest, 3.0 * line.bounds().height())
}

// A ground or a belly may be drawn in several goes. This joins a line up with those that carry on
// from either of its ends. The others go from left to right, and are in that order.
fn continued(line: Stroke, others: [Stroke]) -> Stroke {
  var whole = left_to_right(line)
  for other in others {
    if leads_to(whole, other) { whole.dots += other.dots }
  }

  for other in reverse others {
    if leads_to(other, whole) { whole.dots = other.dots + whole.dots }
  }

  whole
}

fn left_to_right(line: Stroke) -> Stroke {
  ends = ends_of(line)
  if ends[0].x <= ends[1].x { line } else { Stroke { ..line, dots: line.dots.reversed() } }
}

fn leads_to(line: Stroke, next: Stroke) -> Bool {
  (ends, next_ends) = (ends_of(line), ends_of(next))
  ends[0].x < next_ends[0].x and ends[1].x < next_ends[1].x and is_near(line, next_ends[0])
}

// The animal, as far as it's known without the line that's being judged.
type Above { lines: List<Stroke>, shape: Silhouette, head: Circle }

fn Above.at(tap: Point, others: [Stroke]) -> Above? {
  lines = joined_to(tap, others)
  shape = try Silhouette.of(lines, tap)
  head = (try Core.find(shape, tap)).head
  Above { lines, shape, head }
}

// `whole` is the line, continued both ways.
fn Above.verdict_on(self, line: Stroke, whole: Stroke, others: [Stroke]) -> Verdict {
  if @plainly_has(line, whole) { return :part }

  // Legs hang from a stick body, and nothing else may join them to the head.
  below = reaching_below(line, others, @deepest_below(whole))
  if below.any(other => way_along(other).any(p => is_near(line, p))) { return :part }

  (box, span) = (@shape.bounds, whole.bounds())
  if min(span.right, box.right) - max(span.left, box.left) < box.width() / 4.0 {
    return if way_along(whole).any(p => @shape.is_within(nearly, p)) { :part } else { :apart }
  }

  if @is_closed_by([whole]) and not @has_stick_legs_on(whole) { :part } else { :ground }
}

// Feet are often drawn through the ground. A line that runs right past the animal is hardly part of
// it, so more may hang below that, such as a name.
fn Above.deepest_below(self, whole: Stroke) -> F64 {
  (box, span) = (@shape.bounds, whole.bounds())
  runs_past = span.left < box.left and box.right < span.right
  max(nearly, box.height() / (if runs_past { 3.0 } else { 8.0 }))
}

// A line isn't ground if both its ends join the animal, or if the animal goes on well below it.
fn Above.plainly_has(self, line: Stroke, whole: Stroke) -> Bool {
  ends_of(whole).all(end => @shape.is_within(slip, end))
    or not reaching_below(line, @lines, @deepest_below(whole)).is_empty()
}

// Whether most of the body is open right up to its back without some lines, as a dome is without
// its belly. The space between two legs may be larger than the body, but it has the body over it.
fn Above.is_closed_by(self, more: [Stroke]) -> Bool {
  // Going there and back, a line has no loose ends to be bridged to a snout or a tail.
  doubled = more.map(line => Stroke { ..line, dots: line.dots + line.dots.reversed() })
  closed = Silhouette.of_any(@lines + doubled, @head.center) else panic("there's a line")
  (grid, thick) = (closed.grid, closed.thickest() / 3.0)
  var open = 0, covered = 0
  for column in 0..grid.columns {
    body = grid.cells_in(column)
      .filter(cell => closed.thickness[cell] >= thick and not @head.has(grid.center(cell)))
    top = grid.center(body.first() else continue)
    if @shape.covers(top) { covered += body.size } else { open += body.size }
  }

  open > covered
}

// A stick body is open up to its back too. But it stands on four lines, and not on one arch, and
// its ground sticks out both ways.
fn Above.has_stick_legs_on(self, line: Stroke) -> Bool {
  standing = @lines.map(own => ends_of(own).filter(end => is_near(line, end)))
  standing.count(ends => ends.size == 1) >= 4
    and not standing.any(ends => ends is [a, b] and distance(a, b) >= shortest)
    and not ends_of(line).any(end => @shape.is_within(nearly, end))
}

// Those of `others` that go further than `depth` below a line.
fn reaching_below(line: Stroke, others: [Stroke], depth: F64) -> List<Stroke> {
  lowest_safe = line.bounds().top + depth
  others.filter(other => {
    other.dots.any(dot => F64(dot.y) > lowest_safe and depth_below(line, dot.point()) > depth)
  })
}

// A quick line has few dots, so this fills in between them.
fn way_along(line: Stroke) -> List<Point> { points_along(line.points(), nearly / 2.0) }

fn ends_of(line: Stroke) -> List<Point> {
  [line.dots[0].point(), line.dots[line.dots.size - 1].point()]
}

fn is_near(line: Stroke, p: Point) -> Bool { is_in_reach(p, line.points(), nearly) }

// It's negative for a point that's above the line.
fn depth_below(line: Stroke, p: Point) -> F64 {
  p.y - (nearest_on_line(p, line.points())?.y else panic("a stroke has a dot"))
}

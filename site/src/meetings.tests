// Holds two relatives' lines to the rules. It goes by their points alone, so it can be given the
// lines that the page shows. The same stroke has as many points on each.
import ./geometry { Point, distance, nearest_on_line, nearest_on_segment }
import ./sketches { encloses }

// A place `share` of the way along the straight piece that begins at point `at` of a line.
data Place { line: Int, at: Int, share: F64 = 0.0 }

fn Place.on(self, lines: [List<Point>]) -> Point {
  line = lines[@line]
  line[@at].mix(line[min(@at + 1, line.size - 1)], @share)
}

data Piece { start: Place, from: Point, to: Point, left: F64, right: F64 }

fn Piece.place(self, share: F64) -> Place { Place { ..@start, share } }

fn pieces_of(lines: [List<Point>]) -> List<Piece> {
  var pieces = List<Piece>()
  for line, points in lines {
    for at in 0..max(points.size - 1, 1) {
      (from, to) = (points[at], points[min(at + 1, points.size - 1)])
      (left, right) = (min(from.x, to.x), max(from.x, to.x))
      pieces.push(Piece { start: Place { line, at }, from, to, left, right })
    }
  }

  pieces
}

fn crossing(a: Piece, b: Piece) -> (Place, Place)? {
  (first, second, apart) = (a.to - a.from, b.to - b.from, b.from - a.from)
  turn = first.cross(second)
  if turn.abs() < 1e-6 { return none }
  (s, t) = (apart.cross(second) / turn, apart.cross(first) / turn)
  if 0.0 <= s <= 1.0 and 0.0 <= t <= 1.0 { (a.place(s), b.place(t)) } else { none }
}

// Where an end of `a` is within `reach` of `b`.
fn touch(a: Piece, b: Piece, reach: F64) -> (Place, Place)? {
  for (share, end) in [(0.0, a.from), (1.0, a.to)] {
    near = nearest_on_segment(end, b.from, b.to)
    if distance(near, end) <= reach {
      return (a.place(share), b.place(distance(b.from, near) / max(distance(b.from, b.to), 1e-9)))
    }
  }

  none
}

// Everywhere that two lines cross or touch, or one comes back to itself.
fn meetings(lines: [List<Point>], reach: F64) -> List<(Place, Place)> {
  pieces = pieces_of(lines).sorted_by(piece => piece.left)
  var found = List<(Place, Place)>()
  for i, a in pieces {
    for b in pieces[i + 1..] {
      if b.left > a.right + reach { break }
      if a.start.line == b.start.line and (a.start.at - b.start.at).abs() == 1 { continue }
      found.push(crossing(a, b) else touch(a, b, reach) else touch(b, a, reach) else continue)
    }
  }

  found
}

// Of the places where lines meet on either relative, the furthest apart that they are on the other.
// It's measured in cells of the net, and is none if no lines meet.
pub fn widest_parting(elder: [List<Point>], younger: [List<Point>], spacing: F64) -> F64? {
  require elder.map(line => line.size) == younger.map(line => line.size)

  reach = spacing / 256.0
  lost = meetings(elder, reach).map(((a, b)) => distance(a.on(younger), b.on(younger)))
  gained = meetings(younger, 0.0).map(((a, b)) => distance(a.on(elder), b.on(elder)))
  try (lost + gained).max() / spacing
}

// Some closed lines, such as a part's borders, and the points of the markings, on one relative.
pub data Marked { borders: List<List<Point>>, marks: List<Point> }

// The marks that have moved into the borders or out of them, apart from any that were on a border.
pub fn slipped_marks(adult: Marked, young: Marked, spacing: F64) -> List<Point> {
  var slipped = List<Point>()
  for i, p in adult.marks {
    if encloses(adult.borders, p) == encloses(young.borders, young.marks[i]) { continue }
    is_on_border = adult.borders.any(border => {
      nearest_on_line(p, border + [border[0]]) is some(near) and distance(near, p) < spacing / 16.0
    })

    if not is_on_border { slipped.push(p) }
  }

  slipped
}

// Simple strokes for tests to draw with.
import math { tau }
import ./anatomy { Anatomy }
import ./drawing { Dot, Drawing, Ink, Stroke, Tip }
import ./geometry { Point, point }
import ./silhouette { Silhouette }

pub fn through(corners: [(Int, Int)], tip: Tip = :pen) -> Stroke {
  Stroke { ink: Ink { tip, color: :ink }, dots: corners.map(((x, y)) => Dot { x, y }) }
}

// An ellipse, which starts at its right and goes `share` of the way round.
pub fn oval(x: F64, y: F64, across: F64, down: F64, share: F64 = 1.0) -> Stroke {
  dots = List.filled_by(61, i => {
    angle = tau * share * F64(i) / 60.0
    Dot.near(point(x + across * angle.cos(), y + down * angle.sin()))
  })

  Stroke { ink: Ink { tip: :pen, color: :ink }, dots }
}

// Whether a point is inside some closed lines, by counting those that pass to its right.
pub fn encloses(borders: [List<Point>], p: Point) -> Bool {
  var crossings = 0
  for border in borders {
    for i, a in border {
      b = border[(i + 1) % border.size]
      if (a.y > p.y) != (b.y > p.y) and p.x < a.x + (b.x - a.x) * (p.y - a.y) / (b.y - a.y) {
        crossings += 1
      }
    }
  }

  crossings % 2 == 1
}

// The parts of a drawing that has a body, and a head that's been tapped.
pub fn anatomy_of(drawing: Drawing) -> Anatomy {
  shape = Silhouette.of(drawing.outline()) else panic("there's no body")
  tap = drawing.head else panic("there's no head")
  Anatomy.find(shape, tap.point()) else panic("the tap missed")
}

// A square-cut beast that faces right, whose back goes through these corners from x = 200 to 1400.
pub fn beast_with_back(back: [(Int, Int)]) -> Drawing {
  head = [(1400, 420), (1480, 420), (1480, 250), (1760, 250), (1760, 530), (1560, 530), (1500, 900)]
  legs = [
    (1400, 900), (1400, 1200), (1280, 1200), (1280, 900), (420, 900), (420, 1200), (300, 1200),
    (300, 900), (200, 900),
  ]
  outline = back.list() + head.list() + legs.list() + [back[0]]
  Drawing { strokes: [through(outline)], head: Dot { x: 1620, y: 390 } }
}

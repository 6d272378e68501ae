// Simple strokes for tests to draw with.
import math { tau }
import ./anatomy { Anatomy, Kind }
import ./animal { Animal }
import ./drawing { Dot, Drawing, Ink, Stroke, Tip, bounds_of }
import ./geometry { Point, Rect, point }
import ./silhouette { Silhouette }
import ./sorting { with_head_tapped }

pub fn through(corners: [(Int, Int)], tip: Tip = :pen) -> Stroke {
  Stroke { ink: Ink { tip, color: :ink }, dots: corners.map(((x, y)) => Dot { x, y }) }
}

pub fn as_scenery(stroke: Stroke) -> Stroke { Stroke { ..stroke, is_scenery: true } }

// An ellipse, which starts at its right and goes `share` of the way round.
pub fn oval(x: F64, y: F64, across: F64, down: F64, share: F64 = 1.0) -> Stroke {
  dots = List.filled_by(61, i => {
    angle = tau * share * F64(i) / 60.0
    Dot.near(point(x + across * angle.cos(), y + down * angle.sin()))
  })

  Stroke { ink: Ink { tip: :pen, color: :ink }, dots }
}

// Whether a point is inside some closed lines, by counting those that pass to its right.
pub fn encloses(borders: [List<Point>], p: Point) -> Bool {
  var crossings = 0
  for border in borders {
    for i, a in border {
      b = border[(i + 1) % border.size]
      if (a.y > p.y) != (b.y > p.y) and p.x < a.x + (b.x - a.x) * (p.y - a.y) / (b.y - a.y) {
        crossings += 1
      }
    }
  }

  crossings % 2 == 1
}

pub fn head_of(drawing: Drawing) -> Point { drawing.head?.point() else panic("there's no head") }

pub fn box_round(lines: [Stroke]) -> Rect { bounds_of(lines) else panic("there are no lines") }

pub fn shape_of(outline: [Stroke]) -> Silhouette {
  Silhouette.of(outline, none) else panic("there's no body")
}

// The parts of a drawing that has a body, and a head that's been tapped.
pub fn anatomy_of(drawing: Drawing) -> Anatomy {
  tap = head_of(drawing)
  shape = Silhouette.of(drawing.outline(), tap) else panic("there's no body")
  Anatomy.find(shape, tap) else panic("the tap missed")
}

pub fn animal_of(drawing: Drawing) -> Animal { Animal.of(anatomy_of(drawing)) }

// Some pen lines, once the page has had a tap on their head.
pub fn tapped_at(lines: [Stroke], tap: Point) -> Drawing {
  with_head_tapped(Drawing { strokes: lines.list() }, tap) else panic("the tap made no family")
}

pub fn count_of(kind: Kind, anatomy: Anatomy) -> Int {
  anatomy.parts.count(part => part.kind == kind)
}

// A dog whose head and stick legs just miss its body.
pub const dog_body: Stroke = through([(550, 480), (1250, 480), (1250, 800), (550, 800), (550, 480)])
pub const dog_head: Stroke = oval(1430.0, 460.0, 150.0, 150.0)
pub const dog_legs: List<Stroke> = [650, 780, 1020, 1150].map(x => through([(x, 830), (x, 1080)]))

pub fn dog() -> Drawing {
  Drawing { strokes: [dog_body, dog_head] + dog_legs, head: Dot { x: 1430, y: 460 } }
}

// Its head covers its whole back, so its baby has no seat.
pub const bear: Drawing = Drawing {
  strokes: [oval(1000.0, 800.0, 200.0, 200.0), oval(1000.0, 450.0, 330.0, 300.0)],
  head: Dot { x: 1000, y: 400 },
}

// A square-cut beast that faces right, whose back goes through these corners from x = 200 to 1400.
pub fn beast_with_back(back: [(Int, Int)]) -> Drawing {
  head = [(1400, 420), (1480, 420), (1480, 250), (1760, 250), (1760, 530), (1560, 530), (1500, 900)]
  legs = [
    (1400, 900), (1400, 1200), (1280, 1200), (1280, 900), (420, 900), (420, 1200), (300, 1200),
    (300, 900), (200, 900),
  ]
  outline = back.list() + head.list() + legs.list() + [back[0]]
  Drawing { strokes: [through(outline)], head: Dot { x: 1620, y: 390 } }
}

pub fn level_beast() -> Drawing { beast_with_back([(200, 500), (1380, 500)]) }

// A horse that's one line, with four legs that end at y = 1130, and a hanging tail.
pub const horse_corners: List<(Int, Int)> = [
  (520, 520), (800, 540), (1100, 520), (1260, 260), (1330, 170), (1360, 240), (1600, 380),
  (1560, 460), (1380, 410), (1280, 640), (1260, 780), (1240, 790), (1240, 1130), (1170, 1130),
  (1170, 790), (1100, 790), (1100, 1130), (1030, 1130), (1030, 790), (730, 790), (730, 1130),
  (660, 1130), (660, 790), (590, 790), (590, 1130), (520, 1130), (520, 790), (480, 640),
  (400, 900), (340, 860), (420, 560), (520, 520),
]

pub const horse: Stroke = through(horse_corners)
pub const horse_head: Dot = Dot { x: 1410, y: 340 }

// What children put round a horse.
pub const ground: Stroke = through([(200, 1130), (1800, 1130)])
pub const sun: Stroke = oval(200.0, 200.0, 100.0, 100.0)
pub const letter: Stroke = through([(1800, 100), (1800, 220), (1870, 220)])

// The same line, `scale` times as large and then moved.
pub fn moved(stroke: Stroke, across: F64, down: F64, scale: F64 = 1.0) -> Stroke {
  Stroke { ..stroke, dots: stroke.points().map(p => Dot.near(p * scale + point(across, down))) }
}
